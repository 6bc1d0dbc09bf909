# Reviews

## 2027-01-08, at a6dfd1c

Two small bugs, and four things for the owner to decide. All were seen in the built site, in Chromium.

### Bugs

**1. In a tab that was opened yesterday, "Remove Today's batch?" removes yesterday's batch.**
- Input: on 8 January, open the page with no `?batch=`, try the Trellis, and leave the tab open. On 9 January, open the page in a second tab and try its Trellis. In the first tab's notebook, press "Remove" beside "Today's batch", and then "Remove it". (The page's clock was moved on by a day.)
- Right answer: the batch of the 9th goes. README.md says that "Today" is the device's date, and the name is all that the question gives before a removal that can't be undone.
- What it did: the first tab listed "Batch 20270109" and "Today's batch", while the second listed "Today's batch" and "Batch 20270108". Batch 20270108 was removed, and today's stayed.

**2. On a phone with a touch screen, the notebook scrolls sideways.**
- Input: the saved batches of the ticket's case 6, on a screen 320 pixels wide with touch turned on. Open the notebook, and swipe left.
- Right answer: "nothing scrolls sideways", as that case says.
- What it did: the notebook shows a sideways scroll bar, and moves by 3 pixels (it's 313 wide, in a box of 310). It's the same at 360 and 390 pixels, and with one batch or 60. With a mouse, at 320 pixels, it doesn't scroll.

### For the owner to decide

README.md's rules allow each of these, but each could hurt a player.

1. **Should an idle tab bring back a removed batch?** Open batch 1 in two tabs. A child plays all five cages in the second, which is then closed. Remove Batch 1 in the first, which still shows an untried Trellis and 0 points, and try that cage. All five of the child's tries are back in the notebook, and yours is thrown away, with "You'd already tried this cage in another tab". Only a reload before the try avoids it, and the page doesn't say so.
2. **What should happen when a removed batch is started afresh while its old tab is open?** "It comes back whole" and "those tries count as first tries" can't both hold.
   - Play four cages of batch 1 for 0, 23, 0 and 9, and remove it. In a new tab, score 59 at its Trellis. Try the Nest in the old tab, for 0. The notebook now has 59, 23, 0, 9 and 0, and the best total is 91, which neither run scored. The old tab's 0 became 59 without a word, and the new tab's next try didn't count.
   - If the old tab was at the removed batch's results, its notebook lists the fresh start as "1 of 5", but "Carry on" just goes back to the removed results.
3. **Should a removal save the oldest batch?** With 60 batches kept, try a new batch's first berry, and remove another batch while it flies. The oldest is lost anyway, leaving 59. Until the berry lands it's also still listed as "2 of 5", but its "Carry on" starts it again at cage 1.
4. **Should a replay count toward the best total?** Finish a batch, remove it and reload. The same cages come again, with their answers known, and the new tries are saved as first tries. By README.md they can raise the best total, which nothing can lower.

### Also tried, with nothing found

- The cook made all five cages for every day of 2027 and 2028, in a native build, with no panic. The slowest took 1.3 s.
- 465 of those cages were surveyed again by a separate program, on a 0.1 mm grid. No opening was missing, and no width was off by more than that grid can tell. Openings were parted only at the hairline gaps that README.md allows.
- 30 tries were made by mouse in the built site, from different angles, at a gap's width or 0.1 mm over. Each verdict and rank matched exact arithmetic on the native build's strands.
- About 1,900 random steps were taken in pairs of tabs, one of them a phone, with 21 removals. Nothing panicked, and 117 readings of the list and the habits matched sums made from storage.
- Double clicks and double taps on "Remove" and "Remove it", keys while a dialog is open, Back during a flight or the question, a page restored by Back, full and cut-off storage, odd `?batch=` values, and time zones on either side of the date line.
- Where a passed berry lies, in pictures of eight cages on a small phone, with berries up to 37.0 mm.

## 2027-01-08, a second look, at 07bb33e

One small bug, and one thing for the owner to decide. Both were seen in the built site, in Chromium. The code is the same as for the review above, whose findings weren't tried again.

### Bug

**In high-contrast mode, the gap that's being measured can't be read.**
- Input: turn on forced colors, as Windows' contrast themes do. (Chromium's emulation of it was used.) In batch 1, press G twice, the up arrow, and G to try the Trellis. At the verdict, press the up arrow to measure another gap.
- Right answer: the list shows "1st, 26.6 mm", and then "9th, 18.2 mm", as it does in ordinary colors. README.md says that any gap can be measured, and that the keyboard can play it all.
- What it did: the selected row is white on white in a light theme, and black on nearly black in a dark one. So the 1st row looks blank at the verdict, and then the 9th does. That row is the only place where the keyboard shows the 9th's width, and it goes when another gap is picked. The key to the shading is blank too, in both themes.

### For the owner to decide

**Should a double tap that closes a dialog resize the berry?** On a touch screen of 390 by 664, try batch 1's Trellis, and choose a gap in its Fan. Open the notebook, and double-tap "Carry on". The second tap lands on the slider, and the berry goes from 15.0 to 31.5 mm. A double tap on the help's "Got it" makes it 3.0 mm. The new size is shown, but the one that the player had settled on is lost. Where "Try the berry" lies underneath instead, the second tap is ignored.

### Also tried, with nothing found

- 10,000 cages from the range that "Spin another batch" draws on (batches 100000 to 100999, and 998000 to 998999), in a native build. None panicked or was repeated. Against the tests' tracing, no two gaps were joined and none was split or missing, and the arrow keys' steps reached every opening.
- A full notebook of 300 tries, worked out from the native build's cages, in batches 1 to 30 and 99999970 to 99999999. Each was looked back at in the built site, 320 pixels wide. Each had the same number of gaps, the right lessons and its own gap's label, and no labels overlapped. The longest wait was 1.3 s.
- The site in a subfolder, with the network lost in mid-batch, with the worker's script missing, and with storage blocked. The challenge link, Back and Forward between batches, and 40 look backs opened in quick succession.
- A held Enter, the letter keys on the slider, a drag that ends off the canvas, a two-finger tap, a tap after a pinch zoom, and the notes that are played for a choice and for a stuck berry whose flight is paused.
