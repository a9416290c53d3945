// Runs in the page. It plays as a person would, and looks at every alpaca on every frame. All that
// it knows of crags and barriers is what's drawn.

// Where a drawing's origin is, in squares from the map's top left corner.
function placeOf(element) {
  const { e, f } = element.ownerSVGElement.getScreenCTM().inverse().multiply(element.getScreenCTM());
  return [(e - 24) / 72, (f - 104) / 72];
}

function isSeen(element) {
  return element.checkVisibility({ opacityProperty: true, visibilityProperty: true });
}

const alpacas = () => all("#map [data-species=alpaca] .figure").filter(isSeen);
const squareAt = (place) => place.map(Math.floor);
const squaresGrazed = () => alpacas().map((alpaca) => squareAt(placeOf(alpaca))).sort();

// What stops an alpaca, by the place of its middle.
function obstacles() {
  const found = new Map();
  for (const crag of all(".board .square:has(.crag-dark)")) found.set(`${placeOf(crag).map(toHalf)}`, "crag");
  for (const section of all(".built .section:not([data-barrier=gate])")) {
    found.set(`${placeOf(section).map(toHalf)}`, section.dataset.barrier);
  }

  return found;
}

const toHalf = (number) => Math.round(number * 2) / 2;

// The first obstacle on the straight line between two places.
function obstacleBetween(from, to, standing) {
  let [x, y] = squareAt(from);
  for (let done = 0; done <= 200; done++) {
    const [goalX, goalY] = squareAt(from.map((start, axis) => start + ((to[axis] - start) * done) / 200));
    do {
      const [dx, dy] = x != goalX ? [Math.sign(goalX - x), 0] : [0, Math.sign(goalY - y)];
      for (const place of [[x + 0.5 + dx / 2, y + 0.5 + dy / 2], [x + 0.5 + dx, y + 0.5 + dy]]) {
        if (standing.has(`${place}`)) return `the ${standing.get(`${place}`)} at (${place.join(", ")})`;
      }
      [x, y] = [x + dx, y + dy];
    } while (x != goalX || y != goalY);
  }
}

const crossings = new Set();

async function watch() {
  for (let before = new Map(); ; await nextFrame()) {
    const now = new Map(alpacas().map((alpaca) => [alpaca, placeOf(alpaca)]));
    const standing = obstacles();
    for (const [alpaca, place] of now) {
      const crossed = obstacleBetween(before.get(alpaca) ?? place, place, standing);
      if (crossed) crossings.add(crossed);
    }

    before = now;
  }
}

const isPlaying = (animation) =>
  animation.playState == "running" && animation.effect.getTiming().iterations != Infinity;

// Waits until nothing is moving, and returns what alpacas have been seen crossing since last time.
async function rest() {
  do {
    await nextFrame();
    await nextFrame();
  } while (document.getAnimations().some(isPlaying));

  if (failure) throw failure;
  const seen = [...crossings];
  crossings.clear();
  return seen;
}

async function use(slot, word) {
  await click(`.slot:nth-child(${slot + 1})`);
  if (word == "-") return click("Discard");

  const [x, y, turns, flip] = word.split(",");
  if (flip) await press("f");
  await press("r", turns);
  await press("ArrowLeft", 12);
  await press("ArrowUp", 7);
  await press("ArrowRight", x);
  await press("ArrowDown", y);
  await press("Enter");
}

// This is how the page finds out what another tab has saved.
async function hearOf(save) {
  localStorage.setItem(saveKey, save);
  dispatchEvent(new StorageEvent("storage", { key: saveKey, newValue: save, storageArea: localStorage }));
}

// A watcher that had stopped would pass anything.
let failure;
watch().catch((error) => (failure = error));
