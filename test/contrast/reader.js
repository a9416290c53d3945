// Runs in the page. It finds the page's words in a picture of it, and measures how they stand out.

// Only a dialog can be read while it's open, since it dims the rest.
const front = () => all("dialog[open]").at(-1) ?? document.body;

function luminance([red, green, blue]) {
  const linear = (byte) => (byte <= 10 ? byte / 3294.6 : ((byte / 255 + 0.055) / 1.055) ** 2.4);
  return 0.2126 * linear(red) + 0.7152 * linear(green) + 0.0722 * linear(blue);
}

// The ratio of the lightest pixel in a box to the darkest, from 1 to 21.
function contrastIn(pen, box) {
  const { data } = pen.getImageData(box.x, box.y, box.width, box.height);
  let [darkest, lightest] = [1, 0];
  for (let at = 0; at < data.length; at += 4) {
    const here = luminance(data.subarray(at, at + 3));
    [darkest, lightest] = [Math.min(darkest, here), Math.max(lightest, here)];
  }

  return (lightest + 0.05) / (darkest + 0.05);
}

// Each piece of text, with its contrast. A disabled control is meant to be faint, and a drawing
// keeps its own colors.
async function contrasts(png) {
  const bytes = Uint8Array.from(atob(png), (character) => character.charCodeAt(0));
  const picture = await createImageBitmap(new Blob([bytes]));
  const pen = new OffscreenCanvas(picture.width, picture.height).getContext("2d");
  pen.drawImage(picture, 0, 0);

  const found = [];
  const texts = document.createTreeWalker(front(), NodeFilter.SHOW_TEXT);
  for (let text; (text = texts.nextNode()); ) {
    if (!/\w/.test(text.data) || text.parentElement.closest(":disabled, svg, .sr-only")) continue;
    const range = new Range();
    range.selectNode(text);
    const [line] = range.getClientRects();
    if (line) found.push([text.data, contrastIn(pen, line)]);
  }

  return found;
}

function looks(element) {
  const { backgroundColor, borderTopColor, borderTopWidth } = getComputedStyle(element);
  return `${backgroundColor} ${borderTopColor} ${borderTopWidth}`;
}

// The chosen controls that have the same fill and frame as one that isn't.
function unmarkedChoices() {
  const choices = (state) => all(`[aria-pressed=${state}], [aria-selected=${state}]`, front());
  const unchosen = new Set(choices(false).map(looks));
  return choices(true).filter((chosen) => unchosen.has(looks(chosen))).map((chosen) => chosen.textContent);
}
