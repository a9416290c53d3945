// Runs in the page, before each script's own helpers. It finds and presses things as people do.

const saveKey = "walls-with-small-doors";

const all = (selector, within = document) => [...within.querySelectorAll(selector)];
const first = (selector) => document.querySelector(selector);
const textOf = (selector) => first(selector)?.textContent;
const nextFrame = () => new Promise(requestAnimationFrame);

// A dialog comes after the rest of the page, so its button is the one that's found.
const button = (label) => all("button").findLast((element) => element.textContent == label);

// Lets the page redraw, without waiting for a frame.
function settle() {
  const { port1, port2 } = new MessageChannel();
  return new Promise((resolve) => ((port1.onmessage = resolve), port2.postMessage(null)));
}

// The target is a button's whole label, or a selector. This waits until there's a match.
async function click(target) {
  const find = () => (/^[A-Z]/.test(target) ? button(target) : first(target));
  while (!find()) await nextFrame();
  find().click();
  await settle();
}

// Presses a key on the map.
async function press(key, times = 1) {
  for (let i = 0; i < times; i++) {
    first("#map").dispatchEvent(new KeyboardEvent("keydown", { key, bubbles: true }));
  }
  await settle();
}

// Clicks its card in the chooser, by the name that it's saved under.
async function chooseHillside(name) {
  await click(".chooser");
  await click(`.hillside-${name}`);
}
