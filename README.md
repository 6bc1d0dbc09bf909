# The Widest Gap in Sugar

A pastry cook flicks caramel over a bowl, and leaves a cage. Which of its openings would admit the biggest round berry?

1. **Watch** the cage turn once, from the side.
2. **Pick** a gap from above, where those near the rim look squashed. Drag to spin the plate.
3. **Size** a berry, which is drawn to the cage's scale, and try it. You get one try.
4. **See** every gap shaded by what it admits. Now you can tilt the cage, and tap any gap to measure it.

The widest gap scores 30. A berry that passes scores up to 70, by its weight against the biggest that the cage admits. A batch is five cages, each in its own style. There's a new batch every day, and `?batch=123` gives everyone the same cages. The keyboard can play it all, and the ? button lists the keys.

It's written in Stet, whose pages are experimental, and has been tried only in Chromium. It needs Node 22.15 or later to build.

    stet run --watch    # serves it at http://127.0.0.1:8080
    stet test           # runs the tests, many of them in Chromium
    stet prove          # proves the claims
    stet release        # writes the site to site/dist

## The rules that it keeps

A strand is a chain of small overlapping balls, in whole hundredths of a millimeter. A berry is aimed at its gap's roomiest spot, and goes straight toward the middle of the dome. The proofs are about that model.

**A berry that overlaps any strand never passes through.**
- Proved: a berry that's passed overlaps no ball of any strand, at any point of that line. Only an overlap stops a berry, and it passes exactly when it's no wider than the gap's stated width.
- Only tested: that a strand's balls leave no breaks, that the strands and the berry are drawn where the model has them, and that the animation keeps clear of the sugar.

**A cage is offered only when its best gap clearly beats the runner-up.**
- Proved: in every cage that's offered, one opening's stated width beats each of the others by at least 10% and at least 1.5 mm, and is a size that the berry can have. That's checked on every cage, and one that fails is melted down.
- Only tested: finding the openings and their roomiest spots, on which those widths depend. They're compared with cages worked out by hand, and with thousands of other spots, to within 0.1 mm. That the cook always finds a cage in the end is only tested too.

**Each opening has one identity and rank however the cage is turned.**
- A cage is surveyed once, and holds no angle. Turning moves only the camera.
- Proved: just one opening ranks first, and of any two, the wider has the better rank.
- Only tested: that pointing at an opening finds the same one from every side, and that the choice turns with its gap.

It's also proved that a cage scores from 0 to 100, that only the biggest possible berry scores 100, and that trying a berry again changes nothing. The shading, the words, the totals, saving and the controls are only tested. No test hears the sounds, or reads the labels on the canvas.

## What the brief left open

- "Sees it turn once": the player gets one look from the side. After that the plate can still be spun, so that every gap can be reached, but it can't be tilted until the verdict.
- A berry that only grazes the sugar passes. The rim counts as a strand, and the plate is never in the way.
- Strands that touch divide a gap, and so may those within about half a millimeter. A chink that wouldn't pass 1 mm isn't an opening, and isn't shaded.
- Widths are rounded down to 0.1 mm, and openings with the same width share a rank.
- The first try at a cage stands, even after a reload or in another tab. The browser keeps the last 60 batches and the best total.
- "Today" is the device's date. Changing a recipe changes every batch's cages, and the page tests' figures for batch 1.

## The code

- site/src/rules has no vars or views. `flick` and `recipe` spin the strands, `patches`, `roomiest` and `survey` find the openings, `fit` and `overlap` test the berry, and `cage` and `round` hold the rules.
- site/src/picture has the camera and the painting.
- site/src has the state, in `game` and `batch`, and the views.

It uses Stet's look, icons, dialog, toasts, tooltips, shortcuts and extra/gestures. It leaves out extra/data_table, since its two lists have a few rows in a fixed order, with no columns to sort or filter. The gaps' labels are painted on the canvas, since a tooltip needs an element.
