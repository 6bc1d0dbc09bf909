# The Widest Gap in Sugar

This is a game about judging sizes on a curved surface. A pastry cook flicks caramel over a bowl, and leaves a cage. You watch it turn once, pick the gap that would admit the biggest round berry, and size a berry to try there. Every gap is then shaded by what it admits, and a notebook shows what tends to fool your eye.

## Playing a cage

The game is a web page written in Stet, whose pages are experimental, and has been tried only in Chromium. With Stet and Node 22.15 or later, run this in the project's folder:

    stet run

Open <http://127.0.0.1:8080/?batch=1> in a browser that hasn't played that batch, and wait for the "Turn the cage" button.

1. Press **G**, and watch until the cage has turned.
2. Press the **left arrow** 20 times to spin the plate, and the **up arrow** once to pick the lowest gap at the front.
3. Press **B** 20 times, which grows the berry from 15.0 mm to 25.0 mm.
4. Press **G** to try it. You get only one try.

When the berry lands, the page says:

> Through, with 1.6 mm to spare.
>
> Your gooseberry was 25.0 mm, and your gap admits 26.6 mm. You found the widest!

That makes 88 points. The widest gap scores 30, and a berry that passes scores up to 70, by its weight against the biggest that the cage admits. Yours scores 58.

Now you can measure any gap by picking it, and tilt the cage with Shift and the up or down arrow. **G** goes on to the next cage, and the ? button lists the keys. You can also drag to spin the plate, and tap to pick.

A batch is five cages, each in its own style. There's a new batch every day, and `?batch=N` gives everyone the same cages.

## What is proved, and what is only tested

The proofs are about a model, in which a strand is a chain of small overlapping balls, in whole hundredths of a millimeter. A berry is aimed at its gap's roomiest spot, and goes straight toward the middle of the dome. The game has three main rules.

**A berry that overlaps any strand never passes through.**
- It's proved that a berry which passed overlaps no ball, at any point of its line. Only an overlap stops a berry, and it passes exactly when it's no wider than the gap's stated width.
- It's only tested that the balls leave no breaks, that the berry is drawn to scale, and that its flight keeps clear of the sugar.
- The paint is only tested. It goes under 0.25 mm beyond the balls, and falls no further short of those that face the player. Seen head on, a gap's widest berry comes within 0.15 mm of just grazing it.

**A cage is offered only when its best gap clearly beats the runner-up.**
- It's proved that one opening's stated width beats every other by at least 10% and 1.5 mm, and is a size that the berry can have. A berry 0.1 mm wider would be stopped, whatever point above the plate it was aimed at. This is checked on every cage, and one that fails is melted down.
- It's only tested that the cook always finds a cage, and that no other opening is wider than it's said to be, on which the real lead depends.

**Each opening has one identity and rank however the cage is turned.** Turning moves only the camera. A cage is surveyed once, by stamping its sugar on a 0.4 mm grid and flooding what's left into patches.
- It's proved that every open cell is in a patch, and that two share one just when an open path joins them. Each opening has its own patch, and a place picks it just when it's in that patch. A patch is left out, and isn't shaded, only if the search finds no spot in it that would pass 1 mm. That the berry's aim lies in its patch is checked for every opening, and the survey would panic otherwise.
- It's proved that just one opening ranks first, and that the wider of any two ranks better.
- The rest of the numbering is only tested, and so is that the grid's walls match the sugar. Tests also find that an opening is picked, marked and labeled alike from every side, and is painted just where it's picked, except within 0.4 mm of the sugar or the dome's outline.

Some of the finer rules are proved too, and say so. **Whatever isn't called proved is only tested.** That includes all that the page does around the proofs, such as passing on the player's gap and berry, saving a try, and showing the right figures. High contrast is tested only in Chromium's emulation, and no test hears the sounds. The proofs don't rule out a panic, or a search that never ends.

## The finer rules

### The turn and the gaps

- The player gets one look from the side, though a reload before the try gives another. They then choose from above, and can spin the plate to reach every opening, but can't tilt it until the verdict.
- The game waits while the tab is hidden, the help or the notebook is open, or the player is looking back.
- A berry that only grazes the sugar passes. The rim counts as a strand, and the plate is never in the way.
- Strands that touch divide a gap. Those within about half a millimeter may or may not, by how they fall on the grid, and the highlight shows which before the try.
- Widths are rounded down to 0.1 mm, so the real lead can be up to 0.11 mm short of 10%. Equal widths share a rank. A gap that clears a tenth by under 0.001 mm may be put at the tenth below, and if it's the widest, the cage is melted down.

### Points and lessons

It's proved that a round judges the gap and berry that it was given, just once, and scores from 0 to 100. Only the biggest berry that could pass anywhere scores 100, and the best total changes only when a batch is finished with a better one. The points between and their adding up are only tested.

A wrong gap can earn two lessons, which don't change the points. It's proved that a verdict gives just those that apply, in this order, though the 30 degrees and the areas are only tested.

1. The rim lesson applies if the widest gap's roomiest spot is less than 30 degrees above the plate, and the chosen gap's isn't.
2. The sprawl lesson applies if the chosen gap has more area than the widest, as measured on the grid.

### First tries, and what's kept

The browser keeps the best total and the last 60 batches that were tried. It's proved that the notebook ignores a second try at a cage, and never alters or loses a first, except that a full one drops a batch to make room and still holds 60. It's only tested that a 61st batch always drops the one tried longest ago.

- A batch opens at its next untried cage, or at its results. A tab that repeats another tab's cage says so, and shows the first try's points.
- If the saved data is cleared in mid-batch, the next try saves that batch again.
- A try is saved as its berry leaves the saucer, and other tabs list it at once. Its own tab doesn't show or count it until it lands, nor any later try that another tab makes in that batch meanwhile. Until then, that tab still lists a batch that the try pushed out.

### The notebook

The notebook opens at any stage, and lists the most recently tried batch first. "Carry on" goes to an unfinished batch's next cage, or back to the game if that's the batch in play. Above the list are the habits, for each style and for all together.

- It's proved that the list has just the kept batches that have a try and aren't removed, each once, with its own tries. While a berry flies, it's only tested that no batch goes missing or shows without reason.
- It's proved that each listed try counts once in "All together" and once among the styles, and that a row's "Cages tried" and "Berries stuck" count its tries rightly. The other counts, and which style a try goes under, are only tested.
- Means are given to the nearest point and 0.1 mm. It's proved that halves round up, and that a mean is missing, which shows as a dash, just when there's nothing to average.

### Looking back

A tried cage opens from the notebook, the results or its little dome, as it was at its first try's verdict. Nothing can be tried there. "Back to the game" finds the game just as it was left, and going to another batch ends the look back too. Neither this nor reading the notebook changes a score or anything saved.

- It's proved that a try has its own gap marked, in the cage that it was made at. If an older try didn't record its gap, and another has the same rank and width, then none is marked.
- Such an older try shows lessons only if it's marked. It counts in the habits, but never in their counts of lessons.
- If the cage's widest width is no longer the saved one, it's proved that the cage isn't shown. The try's figures and points show alone, as they do if its recorded gap's rank or width has changed.

### Removing a batch

Any listed batch can be removed, except while its own berry is flying in this tab. "Remove" asks first, by the batch's name. "Remove it" takes the batch off the list and out of the habits, in every tab and after a reload. The game and a look back go on as they were, and the batch's address still opens it and its tried cages.

- It's proved that a removal unlists that batch alone, and changes no batch's tries or place, nor the best total. So it frees no room. It's also proved that a batch which is saved as removed stays off the list while a berry flies.
- A first try at an untried cage brings the batch back whole, at the top. It's proved that recording one lists that batch, and brings back no other. Repeating another tab's cage doesn't, even if the saved data was cleared, so a finished batch stays off the list.

### Today's batch

"Today" is the device's date. An address with no batch gets that of the day when the page was loaded, so midnight never takes away the cage in play. The name "Today's batch" goes by the date when the page, the notebook or its question last opened. "Remove it" removes the batch whose "Remove" was pressed, whatever it's called by then.

### The picture and the controls

- The chosen gap's label, such as "2nd · yours", can be read whenever its roomiest spot is in sight. A berry that passed is painted over the shading, and the labels keep clear of it and of each other.
- In the view that a verdict or a look back first settles on, that berry lies on the plate, clear of the widest gap's ring, and of the other rings where there's room. The view faces the widest gap, or turns a little aside if a berry of over 32 mm needs the room.
- For half a second after a tap or click in a dialog, a press that begins on what's under it does nothing, so a double tap can't reach through. The keys work at once.
- In high contrast, the ranking's selected row has the theme's highlight, and the dots and the key keep the shading's colors.
- Everything works by keyboard, and on a phone 320 pixels wide, where nothing scrolls sideways.

## Known limits

- A batch that's pushed out during a flight is already forgotten, so its "Carry on" starts it again.
- In a light high-contrast theme, gaps with no plate behind them look paler than the key.
- High contrast doesn't mark the current cage's little dome, though the heading names the cage.

## The code

    stet run --watch       # serves the page, and follows your edits
    stet test              # runs the tests, many of them in Chromium
    stet test --scripts    # also plays the built site, which needs Python 3.10
    stet prove             # proves the claims
    stet release           # writes the site to site/dist

- **site/src/rules** has the claims, and no vars or views. `flick`, `recipe` and `cook` spin a `cage`, and changing a recipe changes every batch and the tests' figures. `patches`, `roomiest` and `survey` find the openings, `fit` and `overlap` test a berry, and `ceiling` and `shadow` show that no bigger one would pass. `round` leads to a `verdict` and its `lesson`, and `tried` pairs that with its cage. `notebook` is what's saved, `habits` sums it up, `in_play` is a tab's own copy of its batch, and `held_try` is what that tab lists while a berry flies.
- **site/src/picture** has the camera and the painting, which `scene` puts together. `flight` moves the berry, and `rest` finds where it lies.
- **site/src** has the views, starting from `app`, and the state. `game` holds the cage in play, `batch` its batch, `saved_notebook` the storage, `calendar` the date, and `look_back` a tried cage. The game and a look back each get a cage from `kitchen` and have their own `on_show`, and `handling` sends the pointer and the keys to whichever is showing.
- **The tests** sit beside the code, and share the helpers in player.tests, reader.tests and rules/sample_tries.tests. In test/, labels.py reads the canvas's text, contrast.py reads screenshots in forced colors, and full_notebook.py times a full notebook. All three drive the built site through chromium.py.

The page uses Stet's look, icons, dialog, toasts, tooltips, shortcuts, extra/gestures, and extra/data_table for the habits. The ranking, the results and the notebook's batches aren't tables, since they're lists of buttons with nothing to sort or filter. `gestures.Taps` isn't used for a dialog's double tap, since it can tell a double only once the slider has taken the press. The gaps' labels are painted, since a tooltip needs an element.
