# The Widest Gap in Sugar

A pastry cook flicks caramel over a bowl, and leaves a cage. Which of its openings would admit the biggest round berry?

1. **Watch** the cage turn once, from the side.
2. **Pick** a gap from above, where those near the rim look squashed. Drag to spin the plate.
3. **Size** a berry, which is drawn to the cage's scale, and try it. You get one try.
4. **See** every gap shaded by what it admits. Now you can tilt the cage, and tap any gap to measure it.
5. **Learn** from the notebook, which sums up your habits and reopens any cage that you've tried. You can remove a batch that spoils them.

The widest gap scores 30. A berry that passes scores up to 70, by its weight against the biggest that the cage admits. A batch is five cages, each in its own style. There's a new batch every day, and `?batch=123` gives everyone the same cages. The keyboard can play it all, and the ? button lists the keys.

It's written in Stet, whose pages are experimental, and has been tried only in Chromium. It needs Node 22.15 or later to build.

    stet run --watch       # serves it at http://127.0.0.1:8080
    stet test              # runs the tests, many of them in Chromium
    stet test --scripts    # also plays the built site, which needs Python 3.10
    stet prove             # proves the claims
    stet release           # writes the site to site/dist

## Learning from a try

**Lessons.** When the chosen gap isn't the widest, the verdict gives each of these that applies, in this order. They don't change the points.
- Rim: the widest gap's roomiest spot is less than 30 degrees above the plate, and the chosen gap's isn't.
- Sprawl: the chosen gap has more area on the dome than the widest, as measured on the survey's grid.

**The notebook** opens at any stage, and the game waits. It lists the kept batches that haven't been removed, most recently tried first. "Carry on" goes to an unfinished batch's next cage, or back to the game if that's the batch in play. A try whose berry is still flying in this tab doesn't show or count yet, and nor does any later try that another tab makes in the same batch meanwhile.

**Removing a batch.** "Remove" asks first, by the batch's name. "Remove it" takes the batch off the list and out of the habits, in every tab and after a reload, and does nothing else. Its first tries still stand.
- Any listed batch can be removed, except while its own berry is flying in this tab. The game and a look back go on as they were.
- A removed batch opens at its next untried cage, or at its results, and its tried cages can be looked back at from there.
- It comes back whole, at the top of the list, once a berry lands at one of its untried cages. As with any try, other tabs list it as soon as the berry leaves the saucer. Trying a cage that another tab had already tried doesn't bring it back, so a finished batch stays off the list.
- It keeps its place among the last 60 batches, and is forgotten just when it would have been. A removal frees no room.
- In a full notebook, a new batch pushes out the oldest as its first berry leaves the saucer. The oldest is listed until that berry lands.

**Habits** are above the list, for each style and for all together, and only the listed batches count. Means are rounded to the nearest point and 0.1 mm, halves up, and a mean of nothing is a dash.

**Looking back.** A tried cage opens from the notebook, the results list or its little dome, as it was at its first try's verdict. Nothing can be tried there, and "Back to the game" finds the game just as it was left.
- A try that was saved before gaps were recorded has its gap marked, with its lessons, only if just one gap has its rank and width. Such tries count in the habits, but never in the lesson counts.
- If a try's saved widest width isn't its cage's today, its figures and points are shown with no cage. So they are if its recorded gap no longer has the saved rank and width.
- Shift with the up or down arrow tilts the cage, there and at a verdict. Going to another batch ends the look back.

**The picture.** The chosen gap is labeled as in "2nd · yours", which can be read whenever its roomiest spot is in sight. A berry that passed is painted over the shading, and the labels keep clear of it and of each other. In the view that a verdict or a look back first settles on, it lies on the plate, clear of the widest gap's ring, and of the other rings too where there's room. That view faces the widest gap, or is turned a little aside if a berry of over 32 mm needs the room.

**Double taps.** For half a second after a tap or click in a dialog, any press that begins on what's under that dialog does nothing, wherever it lands. So the second half of a double that closes a dialog never reaches the game, or the notebook under its question. A later press works as usual, and the keys work at once.

**High contrast.** With forced colors, the ranking's selected row has the theme's highlight, and the dots and the key keep the colors of the shading.

All of this works by keyboard, and on a phone 320 pixels wide, where nothing scrolls sideways.

## The rules that it keeps

A strand is a chain of small overlapping balls, in whole hundredths of a millimeter. A berry is aimed at its gap's roomiest spot, and goes straight toward the middle of the dome. The proofs are about that model.

**A berry that overlaps any strand never passes through.**
- Proved: a berry that's passed overlaps no ball of any strand, at any point of that line. Only an overlap stops a berry, and it passes exactly when it's no wider than the gap's stated width.
- Only tested: that a strand's balls leave no breaks, that the berry is drawn to scale, and that the animation keeps clear of the sugar. So is the paint, which goes under 0.25 mm beyond the balls, and falls no further short of those that face the player. Seen head on, a gap's widest berry comes within 0.15 mm of just grazing it.

**A cage is offered only when its best gap clearly beats the runner-up.**
- Proved: in every cage that's offered, one opening's stated width beats each of the others by at least 10% and at least 1.5 mm, and is a size that the berry can have.
- Proved: that width is the real limit. A berry 0.1 mm wider would be stopped, whatever point above the plate it was aimed at.
- Both of those are checked on every cage, and one that fails is melted down. That the cook always finds a cage in the end is only tested.
- Only tested: that no other opening is wider than it's said to be, on which the real lead depends. A search of the whole of ten domes finds no spot that would admit the next tenth with 0.001 mm to spare.

**Each opening has one identity and rank however the cage is turned.**
- A cage is surveyed once, and holds no angle. Turning moves only the camera.
- The survey stamps the sugar on a 0.4 mm grid, and floods what's left into patches. Proved: every open cell is in a patch, and two cells share one just when an open path joins them.
- Proved: no two openings share a patch, and a place on the dome picks an opening just when it's in that one's patch. A patch is left out only if the search finds no spot in it that would pass 1 mm.
- Checked at run time, for every opening: the berry's aim lies in that opening's own patch. The survey would panic if it didn't.
- Proved: just one opening ranks first, and of any two, the wider has the better rank. The numbering after that is only tested.
- Only tested: that the grid's walls match the sugar. The patches are compared with a tracing of the balls that touch, which doesn't use the grid.
- Only tested: that pointing at an opening finds the same one from every side, that the choice turns with its gap, and that the canvas's labels give the right ranks in the right places. So is that an opening is painted just where it's picked, except within 0.4 mm of the sugar or the dome's outline.

**The score is fair, and the first try stands for as long as its batch is among the last 60 tried, removed or not.**
- Proved: a cage scores from 0 to 100, only the biggest berry that could pass anywhere scores 100, and trying a berry again changes nothing.
- Proved: a round judges the gap and the berry that it was given. That the controls give it the right ones is only tested.
- Proved: once the notebook has a try at a cage, it ignores any later one. No change to a notebook, including a removal, alters or loses an earlier try, except that a full notebook drops one batch to make room and still holds 60.
- Proved: the best total changes only when a batch is finished with a better one.
- Only tested: that a 61st batch always drops one, however many are removed, and that it's the one tried longest ago. So is that the page hands each try to the notebook and saves it, that it opens a batch at its next untried cage, the scores between 0 and 100, and the adding up.

**Looking back shows only cages that the player has tried, and never marks any gap as theirs but the first try's.**
- Proved: in the cage that it was made at, a try has its own gap marked. So does one that was saved before gaps were recorded, unless another gap has the same rank and width, and then none is marked.
- Proved: a try whose widest width isn't the cage's is never shown with that cage.
- Only tested: that a try reads back from storage as it was saved, that only tried cages have a button, and that the button passes on the first try and has the right cage made.

**Reading the notebook or looking back changes no score, nothing saved, and nothing about the cage in play.** That's only tested. A look back has its own turntable and its own copy of the cage.

**Removing a batch changes no other batch, and not the best total.**
- Proved: a removal takes that batch off the list, and no other. Every batch keeps its tries and its place, and the best total is the same.
- Proved: recording a first try lists its batch again. Recording any other try changes nothing, and no try brings back another batch. That the page hands a repeat to the notebook as a repeat is only tested.
- Proved: a saved batch that's removed while a berry flies is left out of the list that's worked out for that flight. That the page shows this list, and that it loses no other batch, is only tested.
- Only tested: that the page asks first, removes the batch that was chosen, and refuses a flying berry's batch. So is that a removal lasts after a reload and shows in other tabs, that the game and a look back are undisturbed, and that a batch comes back at the top, and not before its berry lands.

**The habits count each listed try exactly once, and no other.**
- Proved: each kept batch that has a try and hasn't been removed is listed once, with just its own tries, and no other batch is listed. Each of those counts once in "All together", and once among the five styles' rows.
- Proved: a row's "Cages tried" is the number of its tries, and its "Berries stuck" is the number that didn't pass. A mean is rounded to the nearest, halves up, and is missing just when there's nothing to average.
- Only tested: the list's order, which style a try goes under, the other counts, what each mean is taken of, that a flying berry is left out, and that the table shows these figures in the right places.

**A lesson is given just when it applies.**
- Proved: a verdict holds just the lessons that apply, in order, by the survey's spots and areas. The widest gap gets none.
- Only tested: that the rim's line is at 30 degrees, the areas themselves, and that the page shows and counts the lessons.

**`?batch=N` gives everyone the same cages.** That's only tested. Five batches are pinned ball for ball, and cages from two of them are played in Chromium.

Where a passed berry lies is only tested, on a grid of sizes up to 40 mm and places for the widest gap. The shading, the words and the controls are only tested too, including that the arrow keys can reach every opening, double taps, and the fit on a phone. High contrast is tested in Chromium's emulation of it. No test hears the sounds. The proofs are about calls that return, so they don't rule out a panic or a search that never ends.

## What the brief left open

- "Sees it turn once": the player gets one look from the side, which waits while the tab is hidden, the help or the notebook is open, or the player is looking back. After that the plate can still be spun, so that every gap can be reached, but it can't be tilted until the verdict.
- A reload before the try gives another look.
- The lead is between stated widths. They're rounded down, so the real lead can be up to 0.11 mm short of 10%.
- A berry that only grazes the sugar passes. The rim counts as a strand, and the plate is never in the way.
- Strands that touch divide a gap. Those within about half a millimeter may or may not, by how they fall on the survey's grid, and the highlight shows which before the try. A chink that wouldn't pass 1 mm isn't an opening, and isn't shaded.
- Widths are rounded down to 0.1 mm, and openings with the same width share a rank. A gap that clears a tenth by under 0.001 mm may be put at the tenth below, and if it's the widest, the cage is melted down.
- The first try at a cage stands, even after a reload or in another tab, which says so and shows the first try's points. That lasts for as long as its batch is kept. The browser keeps the last 60 batches and the best total. If they're cleared in mid-batch, the next try saves that batch again, and a removed one stays removed unless that's a first try.
- "Today" is the device's date. An address with no batch gets the batch of the day that the page was loaded, so midnight never takes away the batch or the cage in play. Which batch is called "Today's batch", in the game's heading too, goes by the date when the page, the notebook or its question last opened. "Remove it" removes the batch whose "Remove" was pressed, whatever it's called by then. All that is only tested.
- Changing a recipe changes every batch's cages, and the figures in the tests.

## The code

- site/src/rules has no vars or views. `flick` and `recipe` spin the strands, `patches`, `roomiest` and `survey` find the openings, `fit` and `overlap` test the berry, `ceiling` and `shadow` show that no bigger one would pass, and `cage` and `round` hold the rules. `notebook`, `habits`, `lesson` and `tried` hold what's learned from the tries.
- site/src/picture has the camera and the painting. `rest` finds where a passed berry lies.
- site/src has the state, in `game`, `batch` and `look_back`, and the views. `handling` sends the pointer and the keys to whichever cage is on show, and `double_tap` shields what's under a dialog.
- test/labels.py plays the built site, since a page test can't read the text on a canvas. test/contrast.py reads its screenshots with forced colors. Both drive it through test/chromium.py.

It uses Stet's look, icons, dialog, toasts, tooltips, shortcuts, extra/gestures, and extra/data_table for the habits. The ranking, the results and the notebook's batches aren't tables, since they're lists of buttons in a fixed order, with no columns to sort or filter. `gestures.Taps` isn't used for a dialog's double tap, since it can tell a double only once the slider has taken the press. The gaps' labels are painted on the canvas, since a tooltip needs an element.
