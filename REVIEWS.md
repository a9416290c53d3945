# Reviews

## 2027-01-08, at 7cd545d

One small bug. Nothing wrong was found in the rules, the scores or the saves.

### Bug: holding Enter on "Carry on from here" can lay pieces

- **Input.** On a first visit, rest the mouse where the map is. By keyboard, open "Show a way" on First Fold, go to move 4, and tab to "Carry on from here". Hold Enter until it repeats, and meanwhile move the mouse by a pixel or two.
- **Right answer.** Four moves, two pieces left and no best score, as in the ticket's case 3. The button was pressed once, and carrying on must give exactly the way's game and change no best score.
- **What it did.** It also laid a wall under the mouse, leaving one piece, and saved a best score of 114. From move 2, a mouse that kept moving laid all four remaining pieces and ended the game. Undo takes the pieces back, but not the best score.
- It can happen without a mouse. Carry on from move 2, press an arrow to bring the piece onto the map, and carry on from move 2 again with Enter held. That piece is laid. A short press was right in both cases, and so was a long one with a still mouse and no piece on the map.

### For the owner to decide

- **Should carrying on ask before it drops a shuffle?** On a shuffled hillside with no moves it doesn't, as README.md says, though Unshuffle asks there. Undo can't bring that order back, and Shuffle isn't offered again until a game is over.
- **May the notice of a failed save cover the line under the map?** With the browser's storage full, play goes on and the page says "Your changes couldn't be saved on this device." At 1280 by 800, that hides half of the line that warns about water, until it's dismissed or the page is scrolled.
- Two limits that you've already accepted are as README.md says. One misspelt move in Far Hillside 117's save lost every game and best score, and merely choosing a hillside then ended the notice. A killed browser lost a move made a second before, and kept one made nine seconds before.

### Tried, and found right

All of it was in Chromium, on the built site.

- Random play by mouse and keys on near and far hillsides, compared after each step with a separate model of README.md's rules. It covered walls, points, forecasts, refusals, tints, best scores and when carrying on asks, over about 840 tries at laying, 730 undos and 220 tries at carrying on. The model also found all 406 ways legal, with every herd settled.
- Sixteen damaged or odd saves, one of them with 100,000 moves. A save with all 400 far hillsides played, whose chooser opened in about half a second. Odd text in the number field.
- Two tabs, with moves made while a question waits. A frozen tab, the browser's Back button, and a build from before the far hillsides reading today's save.
- Double clicks on buttons and outside dialogs, Escape through two dialogs, Ctrl+Z under each dialog, and a small phone held both ways.
- Gaps that README.md names: on all 400 far hillsides, no loose herd covers a tuft at the start, and no flag an opening at the way's end. On four of them, no alpaca was seen crossing a barrier.
