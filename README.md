# Walls With Small Doors

A puzzle set on an Andean highland. The herders want their alpacas enclosed, and the wild animals need to roam. You lay dealt pieces of wall, ditch and door, so that one landscape is a different set of rooms for every creature. There are six hillsides, with three stars to win on each.

It's a web page of HTML and SVG, written in Stet. Stet's pages are experimental, and this one has only been tried in Chromium.

    stet run --watch    # serves it at http://127.0.0.1:8080, and needs Node 22.15 or later
    stet test           # runs the tests, some of them in Chromium
    stet prove          # proves the claims
    stet release        # writes the site to site/dist

## Playing

Choose one of your three pieces, turn or flip it, and click the map to lay it. With a finger, drag it into place and press "Lay it here". With a keyboard, tab to the map and use the arrows and Enter. The line under the map says what a piece would do before you lay it. Choose an animal above the map to tint the land as that animal knows it. Any move can be undone, and the browser keeps each hillside's game and best score.

## The rules

1. **Each species' range comes from exactly the openings it can use.** A stone wall stops everyone. A ditch lets vicuñas and foxes through, a low gap viscachas and foxes, a creep hole viscachas, a stile herders, and a gate alpacas and herders. Nobody crosses a crag, everyone can wade, and routes stay on the map.
2. **A herd settles only in an enclosure with water and a tuft of grass for every alpaca.** Herds in one enclosure need enough for all of them. Crags count as walls, but the rim of the map doesn't.
3. **No piece may leave anyone without a route to water.** That includes the herders.

A new piece replaces whatever is under it. Points come from settled herds, snug pastures, short walks for the herders, folds that the fox can't reach, and unbroken wild ranges. "How to play" has the numbers.

## What's proved

- A step never crosses a barrier that the species can't pass, and nothing else stops it but a crag or the rim. No two species have the same doors, and no two barriers let the same species through.
- A range holds every square that the creature can walk to and no others, each with its shortest distance. The rooms that are worked out for a species cover all the land but the crags, and each is just what can be reached from anywhere in it.
- A herd is settled exactly when it can't get to an open stretch of the rim, can reach water, and can reach a tuft for every alpaca that shares its range. So no tuft is promised to two alpacas.
- On every highland that the program can hold, everyone has a route to water. A piece that fits on the map is refused only if it would break that.
- A refused move changes nothing. Laying or discarding uses up one piece, laying changes only the edges that the piece covers, and no move shifts or removes a creature.
- A herd that hasn't settled earns nothing. One that has earns five points for each alpaca, and none of its bonuses is negative.

These hold for calls that return. It isn't proved that the searches end, or that nothing panics.

## What's only tested

- That the table of who passes what is the one above, and which stretches of the rim count as open.
- Which edges a piece covers once it's turned and flipped, and the order of the deal.
- The rest of the scoring, the stars, and the routes that are counted and drawn.
- That three stars can be won on each hillside, by playing a plan that does it. That's for the deal as written. A shuffle has the same pieces, but its order may put three stars out of reach.
- Saving, undo, and two tabs playing one game.
- Everything that the page draws and says, and its pointer, touch and keyboard controls.

## The code

- site/src/rules/ has the rules, with no vars or views. Begin with land.stet, range.stet, highland.stet and pasture.stet. The maps and their deals are in hillsides.stet.
- site/src/art/ has the drawings.
- The rest of site/src/ is the page. Most of its state is in play.stet and held.stet.

A game is saved as its moves, so changing a hillside's map or deal changes the games that people have saved on it.

The page uses Stet's look, icons, dialog, tabs, tooltips, shortcuts and data table. It leaves three parts that might have fitted:

- extra/undo, since undoing is just dropping the last saved move, which also works after a reload.
- widgets/toasts, since a warning has to show before a piece is laid, and go as soon as it's moved.
- extra/zoomable, since dragging and the arrow keys already move the piece, and the whole map fits a phone.
