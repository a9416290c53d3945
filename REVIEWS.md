# Reviews

## 2027-01-08, at 7cd545d

One small bug. Nothing wrong was found in the rules, the scores or the saves.

### Bug: holding Enter on "Carry on from here" can lay pieces

- **Input.** On a first visit, rest the mouse where the map is. By keyboard, open "Show a way" on First Fold, go to move 4, and tab to "Carry on from here". Hold Enter until it repeats, and meanwhile move the mouse by a pixel or two.
- **Right answer.** Four moves, two pieces left and no best score, as in the ticket's case 3. The button was pressed once, and carrying on must give exactly the way's game and change no best score.
- **What it did.** It also laid a wall under the mouse, leaving one piece, and saved a best score of 114. From move 2, a mouse that kept moving laid all four remaining pieces and ended the game. Undo takes the pieces back, but not the best score.
- It can happen without a mouse. Carry on from move 2, press an arrow to bring the piece onto the map, and carry on from move 2 again with Enter held. That piece is laid. A short press was right in both cases, and so was a long one with a still mouse and no piece on the map.

### For the owner to decide

- **Should carrying on ask before it drops a shuffle?** On a shuffled hillside with no moves it doesn't, as README.md says, though Unshuffle asks there. Undo can't bring that order back, and Shuffle isn't offered again until a game is over.
- **May the notice of a failed save cover the line under the map?** With the browser's storage full, play goes on and the page says "Your changes couldn't be saved on this device." At 1280 by 800, that hides half of the line that warns about water, until it's dismissed or the page is scrolled.
- Two limits that you've already accepted are as README.md says. One misspelt move in Far Hillside 117's save lost every game and best score, and merely choosing a hillside then ended the notice. A killed browser lost a move made a second before, and kept one made nine seconds before.

### Tried, and found right

All of it was in Chromium, on the built site.

- Random play by mouse and keys on near and far hillsides, compared after each step with a separate model of README.md's rules. It covered walls, points, forecasts, refusals, tints, best scores and when carrying on asks, over about 840 tries at laying, 730 undos and 220 tries at carrying on. The model also found all 406 ways legal, with every herd settled.
- Sixteen damaged or odd saves, one of them with 100,000 moves. A save with all 400 far hillsides played, whose chooser opened in about half a second. Odd text in the number field.
- Two tabs, with moves made while a question waits. A frozen tab, the browser's Back button, and a build from before the far hillsides reading today's save.
- Double clicks on buttons and outside dialogs, Escape through two dialogs, Ctrl+Z under each dialog, and a small phone held both ways.
- Gaps that README.md names: on all 400 far hillsides, no loose herd covers a tuft at the start, and no flag an opening at the way's end. On four of them, no alpaca was seen crossing a barrier.

## 2027-01-08, at a160ee5

A second look at the same code, in the places that the review above left out. One more small bug. The one above is still open.

### Bug: in a light high-contrast theme, the names of the held piece and the open hillside can't be seen

- **Input.** Turn on forced colors with a light scheme, as a light contrast theme does. It was done here by Chromium's emulation of `forced-colors: active` and `prefers-color-scheme: light`. Load the page and look at the hand, and then open the chooser.
- **Right answer.** The held piece says "Stone wall", and the open hillside's card says "1. First Fold", as they do in ordinary colors and as the pieces and cards beside them do. People turn such a theme on in order to read.
- **What it did.** Both names are white on white, so their places are blank. So is an open far hillside's name in the chooser's list, where there's no picture to know it by. Play still works. With a dark scheme, the held piece's name can be read.

### For the owner to decide

- **Should a pinch leave the piece where it's aimed?** On a phone, aim a piece and then spread two fingers on the map for a closer look. The page zooms, and the piece jumps to a finger. It isn't laid, but has to be aimed again.
- **Should the map fit a short window that's used with a mouse?** At 853 by 533, which is 1280 by 800 zoomed to 150%, the map is taller than the window. The hand and the line that warns about water are both below it, out of sight while aiming at its upper rows.
- **Should Finish leave the focus on the result?** Pressed by keyboard, it leaves the focus on nothing, and Tab starts again at the top of the page.

### Tried, and found right

All of it was in Chromium, on the built site. Touch, the pen and the themes were emulated.

- Random play on near and far hillsides, with undoing, carrying on, lenses and changes of hillside. At 52 stops, the map, floor plans, pile, advice and scoreboard were just what a reload drew.
- Fifteen window sizes from 320 by 568 to 1920 by 1000, stepping through two ways and carrying on in each. Dark mode, and text half as large again, where only the lenses' names were crowded on a small phone.
- Double taps on "Lay it here" and "Carry on from here", even where Discard lies under the second tap. A long press, aiming while zoomed in, and a pen.
- Enter held on Discard, Undo, Start over, "On to", Next, and on "Carry on from here" where it asks first. Each acted once, and no question was answered. Caps Lock, and a Cyrillic layout, where Ctrl+Z works and R doesn't.
- Storage that's denied altogether: play goes on, with a notice. Storage that fills and is then freed: the next move saves the ones that were missed. A reload on a slow network leaves the save as it was.
- 2,100 mouse moves under a lens, with laying and undoing between: the page gained no elements or listeners.
- A gap that README.md names, that only the alpacas' feet are watched. Late in The Whole Mountain's way, a grazing head leans over a wall or ditch, but no body is across one.
