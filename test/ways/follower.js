// Runs in the page. It plays as a person would, knowing only what "Show a way" draws.

// Returns the milliseconds from pressing Go until the hillside has been drawn.
async function openFar(number) {
  await click(".chooser");
  const field = first(".far input");
  field.value = number;
  field.dispatchEvent(new Event("input", { bubbles: true }));
  return timed("Go");
}

// Each section's barrier and middle, in half squares from the map's top left corner.
function sectionsIn(group) {
  return all(`${group} .section`).map((section) => {
    const { e, f } = section.transform.baseVal[0].matrix;
    return [section.dataset.barrier, Math.round((e - 24) / 36), Math.round((f - 104) / 36)];
  });
}

const least = (sections, axis) => Math.min(...sections.map((section) => section[axis]));
const isSame = (a, b) => `${a.toSorted()}` == `${b.toSorted()}`;
const picture = (holder) => holder.querySelector(".piece-picture").innerHTML;

async function readWay() {
  await click("Show a way");
  const moves = [];
  while (!button("Next").disabled) {
    await click("Next");
    const points = textOf(".tally").split(": ")[1];
    moves.push({ piece: picture(first(".used")), marked: sectionsIn(".marked"), points });
  }

  await click("Close");
  return moves;
}

async function layOn(marked) {
  await press("ArrowUp");
  for (const turn of "rrrrfrrrr") {
    for (const [axis, back, on] of [[1, "ArrowLeft", "ArrowRight"], [2, "ArrowUp", "ArrowDown"]]) {
      const squares = Math.floor((least(marked, axis) - least(sectionsIn(".held"), axis)) / 2);
      await press(squares < 0 ? back : on, Math.abs(squares));
    }

    if (isSame(sectionsIn(".held"), marked)) return press("Enter");
    await press(turn);
  }

  throw new Error(`the piece doesn't fit ${marked}`);
}

// Makes the moves that the way shows, and returns the hillside's title and the stars that it ends on.
async function followWay() {
  for (const { piece, marked, points } of await readWay()) {
    const slot = all(".slot").findIndex((it) => picture(it) == piece);
    if (slot < 0) throw new Error("the way's piece isn't in the hand");
    await click(`.slot:nth-child(${slot + 1})`);
    await (marked.length ? layOn(marked) : click("Discard"));
    if (textOf(".total") != points) throw new Error(`it's ${textOf(".total")}, and not ${points}`);
  }

  return [textOf(".chooser"), all(".ending .star.earned").length];
}

// Returns the milliseconds from pressing this until the game has been drawn.
async function timed(label) {
  const start = performance.now();
  await click(label);
  await nextFrame();
  await settle();
  return performance.now() - start;
}

// Once the way has been followed, this undoes its last three moves and carries on from the last but
// one. That has to give the game that was made by hand, without asking. Returns how long it took.
async function carryOnLate() {
  const game = () => [textOf(".sidebar"), sectionsIn(".built")].join();
  await click("Undo");
  const byHand = game();
  for (let i = 0; i < 2; i++) await click("Undo");

  await click("Show a way");
  while (!button("Next").disabled) await click("Next");
  await click("Back");
  const time = await timed("Carry on from here");

  if (game() != byHand) throw new Error("carrying on gave a different game");
  if (document.activeElement.id != "map") throw new Error("the map doesn't have the focus");
  return time;
}
