# Walls With Small Doors

A puzzle set on an Andean highland. The herders want their alpacas enclosed, and the wild animals need to roam. You lay dealt pieces of wall, ditch and door, so that one landscape is a different set of rooms for every creature. There are six near hillsides and four hundred far ones, with three stars to win on each.

It's a web page of HTML and SVG, written in Stet. Stet's pages are experimental, and this one has only been tried in Chromium.

    stet run --watch    # serves it at http://127.0.0.1:8080, and needs Node 22.15 or later
    stet test           # runs the tests, some of them in Chromium
    stet test --scripts # also plays the built site, and needs Python 3
    slow/all_ways.sh    # wins all 400 far hillsides in Chromium, in about 13 minutes
    stet prove          # proves the claims
    stet release        # writes the site to site/dist

## Playing

Choose one of your three pieces, turn or flip it, and click the map to lay it. With a finger or a pen, drag it into place and press "Lay it here". Two fingers zoom the page, and leave the piece as it was before the first of them landed, even if one is beside the map. With a keyboard, tab to the map and use the arrows and Enter. A held arrow keeps moving the piece, but a held Enter or Space lays only one, and none if it went down on a button other than "Lay it here". The line under the map says what a piece would do before you lay it. Choose an animal above the map to tint the land as that animal knows it. Any move can be undone. Starting over can't, so it asks first.

When Finish or the last Discard ends a game, the focus goes to the result, and Tab to its first button. Laying the last piece leaves the focus on the map, and opening a game that's already over doesn't take it to the result.

Once a game is over, Shuffle deals its pieces in a new order, which Start over and Play again then keep. Only the deal as written promises three stars, so a shuffled hillside always offers Unshuffle, which starts it over with that deal. Both ask first, and keep the best score.

With a mouse, in any window of at least 800 by 500, the whole map, the line under it, the three pieces, Turn, Flip and Discard are in sight together, if need be after scrolling once. The map doesn't move or change size as that line changes.

With forced colors, as in a high-contrast theme, the held piece, the chosen lens and the open hillside have the same colors as their neighbors, and a thick frame.

## The rules

1. **Each species' range comes from exactly the openings it can use.** A stone wall stops everyone. A ditch lets vicuñas and foxes through, a low gap viscachas and foxes, a creep hole viscachas, a stile herders, and a gate alpacas and herders. Nobody crosses a crag, everyone can wade, and routes stay on the map.
2. **A herd settles only in an enclosure with water and a tuft of grass for every alpaca.** Herds in one enclosure need enough for all of them. Crags count as walls, but the rim of the map doesn't. An alpaca can stray off it, but nobody comes in or goes round that way. So a ditch on the rim keeps the fox out, and a stile there is no use.
3. **No piece may leave anyone without a route to water.** That includes the herders.
4. **A herd lives at its fold, and is called in before a piece is laid.** So a piece may shut off a tuft where an alpaca is grazing, and the line under the map first says which herds it would call in. That costs nothing, and only the forecast gives the line its color. No alpaca is ever seen crossing what stops it, since it fades out where it was and in where it goes.
5. **Only the fold has to be safe from the fox,** and not the pasture. The scoreboard says "Fox-proof fold" or "Fox reaches fold".

A new piece replaces whatever is under it. Points come from settled herds, snug pastures, short walks for the herders, folds that the fox can't reach, and unbroken wild ranges. "How to play" has the numbers.

A loose herd stands clear of its fold's tufts, and a herd's flag covers no opening, so it's lowered when there's one on the fold's north side. Once a game is over, the scoreboard says what would have earned the next star.

## Far hillsides

They're numbered 100 to 499, and the number alone settles the map, the creatures, the deal and the targets.

- The first digit is the number of herds, each of four to seven alpacas. All have a herder and vicuñas, with viscachas from 200 and a fox from 300. The line under the map tells who lives there.
- Nobody starts on a crag, in a pool, on another's square or without a route to water, and no herd starts settled. No two have the same ground.
- A deal has at most 22 pieces, each one to three lengths long.
- Each has a way: legal moves that use up the unshuffled deal, and discard at least one piece. It ends with every herd settled, with at most one spare tuft, and a herder able to walk to every fold. No wild families are parted, the vicuñas can enter some pasture, and if there's a fox, some fold is fox-proof.
- Two stars take 90% of the way's total, and three take 97%, both rounded down.
- The chooser opens one by its three digits, ignoring spaces around them. It lists those that have a saved move or a best score, even if the move can't be replayed. "Surprise me" opens one that's neither listed nor open, and is disabled if there's none.
- "On to" leads from The Whole Mountain to 100, and then up to 499.

## Show a way

Every hillside offers it at any time, under the hand or the result. It opens at the bare hillside, and steps through a way to three stars, marking each piece that's laid and showing each that's discarded. The way is always for the pieces unshuffled, and says so if yours are shuffled. The game's keys do nothing while it's open. If another tab opens a different hillside, it begins again with that one's way.

"Carry on from here" closes it, and makes that hillside's game just the way's moves up to the one shown, with the pieces unshuffled. They're saved and undone like the player's own, and the map gets the focus.

- It's disabled at move 0 and at the last move.
- It records no best score, even if every herd is settled. The next move is scored as usual.
- It asks first if the player's own game would be lost, even one of only discards or one that's cut short, since Undo couldn't bring it back. A no leaves the game as it is, and the way open at the same move.
- It doesn't ask if the hillside has no moves, shuffled or not, or if the game is one that the way passes through, at or before the move shown.

## Saves

- The browser keeps each hillside's game, shuffle and best score, and all of its tabs play the same game.
- A save that can't be read isn't salvaged. Every hillside starts afresh, and a notice says so until the page next saves.
- A game stops just before the first saved move that the rules refuse, and its hillside says so. The next move, Undo or fresh start there acts on the game as shown, and drops the rest for good. If no move is left to undo, Undo and its key do nothing, but Start over is still offered. Other hillsides and all best scores are untouched.
- A tab that has been open since before there were far hillsides still reads the save, and keeps their games. It shows the last near hillside that was open.
- If a move can't be saved, as when the browser's storage is full, play goes on and a notice says so. That notice may cover part of the page, since it can be dismissed.
- A browser that's killed may lose its last minute of moves.

## What must always hold

- No alpaca is seen passing through something that stops alpacas.
- The game that's shown is just the saved moves, in order, up to the first that's refused, and every Undo takes back one of them.
- Nothing that the player has built is taken down without their yes, and a best score in a readable save is never lowered.
- Every far hillside can be won with three stars, by making just the moves that "Show a way" shows.
- A number always gives the same hillside.
- Looking at a way never changes a game, a best score or a star.
- Carrying on from a move gives exactly the game that making the way's moves up to it gives.
- Carrying on changes no best score, and no other hillside, however its button is pressed.
- One press of a key lays one piece at most, however long it's held.
- A pinch neither moves nor lays a piece.

## What's proved

These are proved of the rules. Unless a line says otherwise, the page's use of them is only tested: that each control does the right thing to the right hillside, saves nothing else, and shows the answer.

**Ranges**

- A step never crosses a barrier that the species can't pass, and nothing else stops it but a crag or the rim. No two species have the same doors, and no two barriers let the same species through.
- A range holds every square that the creature can walk to and no others, each with its shortest distance.
- Every square but the crags is in just one of a species' rooms, and each room is just what can be reached from anywhere in it. A room is given a tint exactly when someone of that species can get to it.
- A route is found exactly when there is one, and is as short as any. A route to water ends at a nearest pool.

**Herds**

- A herd is settled exactly when it can't get to a bare or gated stretch of the rim, can reach water, and can reach a tuft for every alpaca that shares its range. So no settled alpaca can step out of its pasture, and no tuft is promised to two alpacas.
- A settled herd has a place in its pasture for each alpaca to stand. It's called in exactly when, with the new piece laid, one of those places can't be reached from its fold. That each place is a tuft of its own is only tested.

**Water and moves**

- Everyone always has a route from home to water. A piece that fits on the map is refused only if it would break that, and those who are listed as thirsty are just those who'd be cut off.
- A refused move changes nothing. Laying changes only the edges that the piece covers, and no move takes a creature away or changes its home.
- Laying or discarding uses up just the chosen piece, and the first of the pile takes its place. Any piece in the hand can be discarded, so every game can be played to its end.

**The score**

- Each herd is scored once, by the pasture at its own fold. Its walk is the shortest that any herder has to that fold. It's fox-proof exactly when there's a fox on the hillside and none can get to the fold.
- The vicuñas and the viscachas are each scored once where they live, by the smallest range that any of their families has. They're parted exactly when two families can't meet.
- A herd that hasn't settled earns nothing. One that has earns the same for each alpaca, and none of its bonuses is negative. A score has a star exactly when every herd has settled.

**Saved games**

- Replaying a list of moves gives the game of just those moves, in order, up to the first that's refused. It counts as cut short exactly when one is.
- An accepted move is added to the game's moves, Undo drops just the last one, and starting over drops them all. Each leaves only moves that the rules allow. None lowers a best score or changes another hillside.
- No two hillsides are saved under one name, and opening one changes no game or best score.
- The page's code for starting over runs only after the player has said yes. That it takes down just the hillside that was asked about, and that nothing else on the page clears a game, are only tested.

**Far hillsides and ways**

- Making a far hillside reaches nothing outside itself, such as a clock, the browser's random numbers or a save. The compiler checks that.
- A far hillside's targets are 90% and 97% of the total that's recorded for it, rounded down, so that total earns three stars. That its way really scores that total is only tested.
- What's typed is read as a number exactly when, once it's trimmed, it's the three digits of one from 100 to 499.
- The chooser's list is just the far hillsides with a saved move or a best score, in order. "Surprise me" draws from all the rest but the open one.
- A way starts from the unshuffled deal and uses it up. Each step's piece is the one that its move takes from the hand, and the sections that it marks are what that move builds. That its moves are legal is checked on every call.
- Nothing in "Show a way" can write to the save, except by carrying on. The compiler checks that too. That only its own button carries on, and that the game's keys do nothing while it's open, are only tested.
- Carrying on from a move saves just the way's moves up to it, unshuffled. The rules allow them all, and they give the game that the way has at that move. It changes no best score, and no other hillside.
- Carrying on needs a yes exactly when the player's game is cut short, or has moves and isn't one that the way passes through by the move shown. If it needs none, Undo can bring back whatever the player had built. A shuffle with no moves is dropped for good.

Finding ranges, rooms and routes, checking for water, and judging the herds and wild ranges are proved to end and never to panic. For the rest, what's proved is that any answer is right, and not that there's always an answer.

## What's only tested

The proofs stop at these.

- The table of who passes what, and how many tufts each kind of ground has. The claims read both from the code.
- Which edges a piece covers once it's turned and flipped, and whether it fits on the map. Every dealt piece is compared with a plain model, in every pose and place.
- The order of the deal, and which order each way of starting over gives.
- How many points each thing is worth, their total, the second and third stars, and when a new best score is recorded.
- That three stars can be won on each of the 406 hillsides, by playing its way. That's for the deal as written. A shuffle has the same pieces, but its order may put three stars out of reach.
- The rules of a far hillside's map, creatures, deal and way, which are tried on all four hundred. So is that making one ends, and a fingerprint of them all notices if any changes. How varied the folds and pens are is measured on 200 to 299.
- That what "Show a way" draws is enough to win by, and that a far hillside opens within a second. test/ways.py reads the drawing and plays it in Chromium, on the near hillsides and eight far ones, and slow/all_ways.sh on them all.
- That "Carry on from here" is given the hillside and the move that are shown, when it's disabled, and where it leaves the focus. The same two scripts carry on from each way's last move but one, and compare that with the game that they made by hand.
- That a loose herd covers no tuft, and a flag no opening, on the near hillsides.
- Keeping the moves in the browser, and replaying each hillside's from its own deal. Generated runs of moves, with some written into the save unchecked, are compared with a plain history of games, which also checks that a legal move is accepted and that a best score was really reached. A sample save checks that a seed still gives the same shuffle.
- The notices about a save that can't be read, or a game that's cut short.
- That two tabs play one game, and that each control acts on the hillside that its own tab showed.
- That each lens and floor plan asks for its own species' rooms, and draws them in the right place. The tests read back all five species' tints, outlines and door arrows on a hillside where no two have the same range, and their tracks too.
- That each settled alpaca is drawn on a tuft of its own, and that the line under the map names the herds that would be called in.
- That no alpaca is seen crossing a crag or a barrier. Page tests skip animations, so test/motion.py watches where their feet are on each frame in Chromium, through games on all six near hillsides, and while carrying on in one. The far ones and "Show a way" use the same drawing, but aren't watched.
- That a held key saves just what one press does. Enter and Space are held on the map, and on each button that makes a move or carries on.
- Where the focus is once a game has ended, by each control that can end one.
- That two fingers leave the piece alone, wherever they land and whichever lifts first. test/pinch.py also sees that the page zooms. Touch is only emulated.
- That the words can be read in forced colors, and that what's chosen is marked. test/contrast.py measures the page, the result and each dialog, in Chromium's emulation of a light theme and a dark one.
- That the map, its line and the hand fit a window together, and that the map stays still. test/windows.py tries 121 sizes on four near hillsides, with the longest line that each game could show. That's at the browser's usual text size.
- Everything else that the page draws and says, and its pointer, touch and keyboard controls. The tests' browser has no pen, so a pen's events are written out by hand.

## What's checked as it runs

- A hillside's map and pieces are checked each time it's dealt, and an unknown symbol or a resident with no water panics. The tests deal them all.
- A way is played through the rules each time it's shown, and a refused move panics.
- A save is checked each time it's read, and its moves each time they're replayed.
- Any index or sum that isn't proved safe has a guard, which panics.

## The code

- site/src/rules/ has the rules, with no vars or views. Begin with land.stet, range.stet, highland.stet and pasture.stet. The six near maps, with their deals and plans, are in near.stet.
- site/src/rules/far.stet makes a far hillside from its number, by the steps in far/. It chooses pens on drawn ground, fences them, and cuts the fences up to be the deal, so the way is known from the start.
- site/src/art/ has the drawings.
- The rest of site/src/ is the page. Most of its state is in play.stet and held.stet.

A game is saved as its moves, so changing a hillside's map or deal changes the games that people have saved on it. Nearly any change to far.stet or far/ would change the far ones, so leave those as they are.

The page uses Stet's look, icons, dialog, tabs, tooltips, shortcuts, list keys and data table. The list of far hillsides isn't a data table, since it's buttons in one fixed order, like the near ones. The page leaves three other parts that might have fitted:

- extra/undo, since undoing is just dropping the last saved move, which also works after a reload.
- widgets/toasts, since a warning has to show before a piece is laid, and go as soon as it's moved. A notice about a save that's unreadable or cut short has to stay for just as long as it's true, and cover nothing.
- extra/zoomable, since dragging and the arrow keys already move the piece, and the whole map fits a phone.
