// Runs in the page. It measures what a player needs to see while aiming.

const root = document.documentElement;
const boxes = (selector) => all(selector).map((it) => it.getBoundingClientRect());
const needed = () => boxes("#map, .advice, .slot, .tools button");
const overlaps = (a, b) => a.left < b.right && b.left < a.right && a.top < b.bottom && b.top < a.bottom;

// Measures the page as it is, and then with each of these lines under the map.
function withEach(lines, measure) {
  const advice = first(".advice");
  const text = document.createTreeWalker(advice, NodeFilter.SHOW_TEXT).nextNode();
  const say = (line) => {
    text.data = line;
    advice.style.setProperty("--letters", line.length);
  };

  const own = text.data;
  const measured = [own, ...lines].map((line) => (say(line), measure()));
  say(own);
  return measured;
}

function faultInSight() {
  const wanted = needed();
  if (wanted.some((box) => !box.width || !box.height)) return "one isn't shown";
  if (root.scrollWidth > root.clientWidth) return "the page scrolls sideways";
  if (wanted.some((box) => box.top < 0 || box.bottom > root.clientHeight)) return "they aren't all in sight";
  if (wanted.some((box, i) => wanted.slice(0, i).some((other) => overlaps(box, other)))) return "one covers another";
}

// A longer line could bring a scroll bar, and a shorter one could pull the page's end up.
function faultWith(lines) {
  for (const top of [0, root.scrollHeight]) {
    scrollTo({ top, behavior: "instant" });
    if (new Set(withEach(lines, () => JSON.stringify(boxes("#map")))).size > 1) return "the map moves";
  }

  scrollTo({ top: Math.floor(scrollY + Math.min(...needed().map((box) => box.top))), behavior: "instant" });
  return withEach(lines, faultInSight).find(Boolean);
}
