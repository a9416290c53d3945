# Walls With Small Doors

This is a puzzle set on an Andean highland. The herders want their alpacas enclosed, and the wild animals need to roam. You lay dealt pieces of wall, ditch and door, so that one landscape is a different set of rooms for every creature. There are six near hillsides and four hundred far ones, with three stars to win on each.

It's a web page of HTML and SVG, written in Stet.

## A first game

You need Stet, and Node 22.15 or later. Run this in the project's folder, and open http://127.0.0.1:8080.

    stet run --watch

A first visit opens First Fold, where five alpacas stand loose and the score is 69 points. Keep the mouse off the map, and press Tab five times to reach it. Then lay four pieces with these keys, where Up, Down and Left are the arrows.

| Press | To lay |
|-|-|
| Up, Up, Left, Enter | a bent wall, north of the herd |
| N, F, R, R, Up, Down, Left, Enter | a wall and a stile, by the pool |
| N, R, Up, Left, Left, Enter | a straight wall, to the west |
| N, R, Up, Enter | a ditch, which closes the pen |

Before the last Enter, the line under the map says "Red herd would settle. You'd gain 45 points." After it, the herd settles and you have **114 points**, which is all three stars. The herd earns 25 for its five alpacas, 10 for a snug pasture and 10 for the herder's short walk over the stile. The vicuñas leap the ditch, so they keep their 69. Press Finish, and then "On to Vicuña Pass".

## The rules

1. **Each species' range comes from exactly the openings it can use.** A stone wall stops everyone. A ditch lets vicuñas and foxes through, a low gap viscachas and foxes, a creep hole viscachas, a stile herders, and a gate alpacas and herders. Nobody crosses a crag, and everyone can wade.
2. **A herd settles only in an enclosure with water and a tuft of grass for every alpaca.** Herds in one enclosure need enough for all of them. Crags count as walls, but the rim of the map doesn't.
3. **No piece may leave anyone without a route to water.** That includes the herders.
4. **Routes stay on the map.** An alpaca can stray off the rim, but nobody comes in or goes round that way. So a ditch on the rim keeps the fox out, and a stile there is no use.
5. **A new piece replaces whatever is under it.**
6. **A herd lives at its fold, and is called in before a piece is laid.** So a piece may shut off a tuft where an alpaca is grazing, and calling it in costs nothing.
7. **Only the fold has to be safe from the fox,** and not the pasture. The scoreboard says "Fox-proof fold" or "Fox reaches fold".

Points come from settled herds, snug pastures, short walks for the herders, folds that the fox can't reach, and unbroken wild ranges. "How to play", on the page, has the numbers. Settling every herd earns the first star, and each hillside has a target for the second and the third.

## Playing

You hold three pieces. Choose one, turn or flip it, and then lay it or discard it.

- With a mouse, click the map to lay the piece, and right-click to turn it.
- With a finger or a pen, drag it into place and press "Lay it here".
- With a keyboard, tab to the map, move it with the arrows, and lay it with Enter or Space. N holds the next piece, R turns it and F flips it.

The line under the map says what a piece would do before you lay it. The tabs above the map are lenses, which tint the land as each animal knows it.

A game is over when the pieces run out, or when you press Finish once every herd has settled. The scoreboard then says what would have earned the next star. "On to" leads through the near hillsides, from The Whole Mountain to Far Hillside 100, and then up to 499.

Any move can be undone. Once a game is over, Shuffle deals its pieces in a new order, which Start over and Play again then keep. Only the deal as written promises three stars, so a shuffled hillside always offers Unshuffle, which goes back to that deal. All four start the hillside over and can't be undone, so they ask first. They keep the best score.

The browser saves each hillside's game, shuffle and best score, and all of its tabs play the same game.

### Show a way

Every hillside offers "Show a way" at any time, under the hand or the result. It opens at the bare hillside, and steps through a way to three stars, marking each piece that's laid and showing each that's discarded. The way is always for the pieces unshuffled, and says so if yours are shuffled.

"Carry on from here" closes it, and makes that hillside's game just the way's moves up to the one shown, with the pieces unshuffled. They're saved and undone like your own.

- It's disabled at move 0 and at the last move.
- It records no best score, even if every herd is settled. That waits for your next move.
- It asks first if your own game would be lost, even one of only discards or one that's cut short. A no leaves the game as it is, and the way open at the same move.
- It doesn't ask if the hillside has no moves, shuffled or not, or if the game is one that the way passes through, at or before the move shown.

### Far hillsides

They're numbered 100 to 499, and the number alone settles the map, the creatures, the deal and the targets. The first digit is the number of herds, each of four to seven alpacas. All have a herder and vicuñas, with viscachas from 200 and a fox from 300. The line under the map tells who lives there.

The chooser, which is the button with the hillside's name, opens one by its three digits, ignoring spaces around them. It lists those that have a saved move or a best score, even if the move can't be replayed. "Surprise me" opens one that's neither listed nor open, and is disabled if there's none.

## Fine points

**How a far hillside is made**

- Nobody starts on a crag, in a pool, on another's square or without a route to water, and no herd starts settled. No two hillsides have the same ground.
- A deal has at most 22 pieces, each one to three lengths long.
- Its way is legal moves that use up the unshuffled deal, and discard at least one piece. It ends with every herd settled, with at most one spare tuft, and a herder able to walk to every fold. No wild families are parted, the vicuñas can enter some pasture, and if there's a fox, some fold is fox-proof.
- Two stars take 90% of the way's total, and three take 97%, both rounded down.

**When a save goes wrong**

- A save that can't be read isn't salvaged. Every hillside starts afresh, and a notice says so until the page next saves.
- A game is cut short just before the first saved move that the rules refuse, and its hillside says so. The next move, Undo or fresh start there acts on the game as shown, and drops the rest for good. If no move is left to undo, Undo and its key do nothing, but Start over is still offered. The damage reaches no other hillside and no best score.
- If a move can't be saved, as when the browser's storage is full, play goes on and a notice says so. That notice may cover part of the page, since it can be dismissed.

**Several tabs**

- If another tab opens a different hillside, an open way begins again with that one's.
- A tab that has been open since before there were far hillsides still reads the save, and keeps their games. It shows the last near hillside that was open.

**Keys, fingers and the focus**

- A held arrow keeps moving the piece. A held Enter or Space lays only one, and none if it went down on a button other than "Lay it here".
- The game's keys do nothing while a way is open.
- Two fingers zoom the page, and leave the piece as it was before the first of them landed, even if one is beside the map.
- When Finish or the last Discard ends a game, the focus goes to the result, and Tab to its first button. Opening a game that's already over doesn't take it there.
- Laying the last piece, or carrying on, leaves the focus on the map.

**What's shown**

- The line under the map first names the herds that a piece would call in, and then gives its forecast. Only the forecast gives the line its color.
- An alpaca that moves fades out where it was, and in where it goes.
- A loose herd stands clear of its fold's tufts. A herd's flag covers no opening, so it's lowered when there's one on the fold's north side.
- With a mouse, in any window of at least 800 by 500, the whole map, the line under it, the three pieces, Turn, Flip and Discard are in sight together, if need be after scrolling once. The map doesn't move or change size as that line changes.
- With forced colors, as in a high-contrast theme, the held piece, the chosen lens and the open hillside have the same colors as their neighbors, and a thick frame.

## Limits

- Stet's pages are experimental, and this one has only been tried in Chromium.
- "On to", Play again, Shuffle and Unshuffle take their own button off the page, and don't place the focus anywhere.
- A browser that's killed may lose its last minute of moves.

## What must always hold

- No alpaca is seen passing through something that stops alpacas.
- The game that's shown is just the saved moves, in order, up to the first that's refused, and every Undo takes back one of them.
- Nothing that the player has built is taken down without their yes, and a best score in a readable save is never lowered.
- Every far hillside can be won with three stars, by making just the moves that "Show a way" shows.
- A number always gives the same hillside.
- Looking at a way never changes a game, a best score or a star.
- Carrying on from a move gives exactly the game that making the way's moves up to it gives.
- Carrying on changes no best score, and no other hillside, however its button is pressed.
- One press of a key lays one piece at most, however long it's held.
- A pinch neither moves nor lays a piece.

## What's proved

These are proved of the rules. Unless a line says otherwise, the page's use of them is only tested.

**Ranges and water**

- A step is stopped by a barrier that the species can't pass, a crag or the rim, and by nothing else. No two species have the same doors, and no two barriers let the same species through.
- A range is just the squares that the creature can walk to, each with its shortest distance. A species' rooms divide all but the crags into such ranges, and a room is given a tint exactly when one of that species can get to it.
- A shortest route is found whenever there is a route, and one to water ends at a nearest pool.
- Everyone always has a route from home to water. A piece that fits on the map is refused only if it would break that, and just those who'd be cut off are listed as thirsty.

**Herds and the score**

- A herd is settled exactly when it can't get to a bare or gated stretch of the rim, can reach water, and can reach a tuft for every alpaca that shares its range. So no settled alpaca can stray, and no tuft is promised to two.
- A settled herd has a place in its pasture for each alpaca. It's called in exactly when a new piece would cut one of those places off from its fold.
- Each herd is scored once, by the pasture at its fold and the shortest walk that any herder has there. It's fox-proof exactly when there's a fox and none can get to the fold.
- The vicuñas and the viscachas are each scored once where they live, by the smallest range of any family. They're parted exactly when two families can't meet.
- A loose herd earns nothing. A settled one earns the same for each alpaca, and no bonus is negative. A score has a star exactly when every herd has settled.

**Moves and saves**

- A refused move changes nothing. Laying changes only the edges that the piece covers, and no move takes a creature away or changes its home.
- Laying or discarding uses up just the chosen piece, and the first of the pile takes its place. Any piece in the hand can be discarded, so every game can end.
- A replay gives the game of the saved moves, in order, up to the first that's refused. It's cut short exactly when one is.
- An accepted move is added to the game's moves, Undo drops just the last, and starting over drops them all. Each leaves only legal moves, and none lowers a best score or changes another hillside.
- No two hillsides are saved under one name, and opening one changes no game or best score.
- The page's code for starting over runs only after a yes. That it takes down the right hillside, and that nothing else clears a game, are only tested.

**Far hillsides and ways**

- The compiler checks that making a far hillside reaches nothing outside itself, and that "Show a way" can't write to the save except by carrying on.
- A far hillside's targets are the stated shares of its recorded total, which earns three stars. That its way really scores that total is only tested.
- What's typed is read as a number exactly when, once trimmed, it's the three digits of one from 100 to 499. The chooser lists just those with a saved move or a best score, in order, and "Surprise me" draws from all the rest but the open one.
- A way starts from the unshuffled deal and uses it up. Each step holds the piece that its move takes, and the sections that it builds. That its moves are legal is checked on every call.
- Carrying on saves just the way's moves so far, which are legal and give the way's game. It changes no best score, and no other hillside.
- It needs a yes exactly when the player's game is cut short, or has moves and isn't one that the way has passed through. Otherwise Undo can bring back what was built, though a shuffle with no moves is dropped for good.

Finding ranges, rooms and routes, checking for water, and judging the herds and wild ranges are also proved to end and never to panic. For the rest, any answer is right, but it isn't proved that there's always one.

## What's only tested

- The claims take from the code who passes what, how many tufts each kind of ground has, and which edges a turned piece covers. Tests check those, and compare every dealt piece with a plain model in every pose and place.
- The order of each deal and shuffle, the points for each thing, the total, the second and third stars, and the recording of a best score are only tested.
- All 406 hillsides are won with three stars by playing their ways. Every far one is checked against the rules above and a fingerprint, and the variety of pens is measured on 200 to 299.
- Generated runs of moves, some written into the save unchecked, are compared with a plain history of games. A sample save checks that a seed keeps its shuffle.
- Everything that the page draws, says and does is only tested, in one tab and in two. That includes the first game above, the lenses, the notices, the focus, held keys, pinches and each alpaca's having its own tuft. Flags and loose herds are measured only on the near hillsides. Touch is emulated, and a pen's events are written by hand.

Five scripts in test/ play the built site in Chromium.

- ways.py wins the near hillsides and eight far ones from what "Show a way" draws, and carries on in each. It checks that a far one opens within a second.
- motion.py watches the alpacas' feet on every frame, on the six near hillsides, to see that none crosses a crag or a barrier. It doesn't watch the far ones or "Show a way".
- pinch.py sees that a pinch zooms the page.
- contrast.py checks that words can be read, and choices are marked, in emulated forced colors.
- windows.py checks that the map fits and stays still in 121 window sizes, on four near hillsides, at the usual text size.

Some things are checked as the page runs. A save is checked whenever it's read or replayed. The page panics if a hillside has an unknown symbol or a resident with no water, if a way has a refused move, or if an index or sum is out of range.

## Working on it

    stet test           # runs the tests, some of them in Chromium
    stet test --scripts # also plays the built site, and needs Python 3
    slow/all_ways.sh    # wins all 400 far hillsides in Chromium, in about 13 minutes
    stet prove          # proves the claims
    stet release        # writes the site to site/dist

- site/src/rules/ has the rules, with no vars or views. Begin with land.stet, range.stet, highland.stet and pasture.stet. The six near maps, with their deals and plans, are in near.stet.
- site/src/rules/far.stet makes a far hillside from its number, by the steps in far/. It chooses pens on drawn ground, fences them, and cuts the fences up to be the deal, so the way is known from the start.
- site/src/art/ has the drawings.
- The rest of site/src/ is the page. Most of its state is in play.stet and held.stet. focus.stet says where the focus goes after a move, pinch.stet handles a second finger, and app.css lays out the window.
- Tests are beside what they test. The page tests share site/src/helpers/, and the scripts share test/shared/.

A game is saved as its moves, so changing a hillside's map or deal changes the games that people have saved on it. Nearly any change to far.stet or far/ would change the far ones, and so would reordering the lists of squares in grid.stet.

The spec functions, the plain models, the plans in near.tests and the tests' own measures of the picture repeat the code on purpose. Keep them apart from it, so that one slip can't change both.

The page uses Stet's look, icons, dialog, tabs, tooltips, shortcuts, list keys and data table. The list of far hillsides isn't a data table, since it's buttons in one fixed order, like the near ones. The page leaves three other parts that might have fitted:

- extra/undo, since undoing is just dropping the last saved move, which also works after a reload.
- widgets/toasts, since a warning has to show before a piece is laid, and go as soon as it's moved. A notice about a save that's unreadable or cut short has to stay for just as long as it's true, and cover nothing.
- extra/zoomable, since dragging and the arrow keys already move the piece, and the whole map fits a phone.
