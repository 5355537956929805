<style>
  html, body { height: 100%; margin: 0; }
  body { display: flex; flex-direction: column; background: #0e1117; color: #e8ecf2; font: 15px monospace; }
  #screen { flex: 1; position: relative; overflow: hidden; background: #000; cursor: crosshair; touch-action: none; }
  #sheet { position: absolute; background: #0e1117; }
  #sheet img { position: absolute; image-rendering: pixelated; pointer-events: none; user-select: none; }
  footer { padding: 8px 12px 0; }
  #legend { max-width: 100%; align-self: flex-start; }
</style>
<div id="screen"><div id="sheet"></div></div>
<footer>
  <button id="out" aria-label="Zoom out">-</button> <button id="in" aria-label="Zoom in">+</button>
  <span id="readout">Drag to move, scroll to zoom, and point at an address for its name and counts.</span>
</footer>
<img id="legend" src="legend.png" alt="Amber is open, blue is blocked, hatched is both, gray has no rule, and pink dots are alerts. A tiny opening is an orange speck, and a tiny conflict a yellow one.">
<script>
"use strict";
const element = id => document.getElementById(id);
const map = JSON.parse(element("map").dataset.json);
const frame = element("screen"), sheet = element("sheet");
const drawn = map.tiles.map(tiles => new Set(tiles.map(([x, y]) => `${x}/${y}`)));
const deepest = drawn.length - 1;
if (map.deciders.length) {
  element("legend").alt = "First match. Amber is open, blue is blocked, gray has no rule, and pink dots are alerts. A tiny opening is an orange speck.";
}

// Zooms are whole numbers, since shrinking a tile could drop a mark. Past the deepest, tiles are enlarged:
// by up to two steps to fill the screen, and on request until an address is four pixels wide.
const enlarged = deepest + 2, closest = Math.max(enlarged, map.level + 2 - 8);
const clampZoom = wanted => Math.max(0, Math.min(closest, wanted));
let zoom = clampZoom(Math.min(enlarged, Math.round(Math.log2(Math.min(frame.clientWidth, frame.clientHeight) / 256))));
const side = () => 256 * 2 ** zoom;
let sheetX = (frame.clientWidth - side()) >> 1, sheetY = (frame.clientHeight - side()) >> 1;
let images = new Map();

function draw() {
  Object.assign(sheet.style, { left: `${sheetX}px`, top: `${sheetY}px`, width: `${side()}px`, height: `${side()}px` });
  const level = Math.min(zoom, deepest), size = side() / 2 ** level, kept = new Map();
  for (let y = Math.floor(-sheetY / size); sheetY + y * size < frame.clientHeight; y++) {
    for (let x = Math.floor(-sheetX / size); sheetX + x * size < frame.clientWidth; x++) {
      if (!drawn[level].has(`${x}/${y}`)) continue;
      const src = `tiles/${level}/${x}/${y}.png`;
      const image = images.get(src) ?? sheet.appendChild(Object.assign(new Image(), { src, alt: `${src} is missing` }));
      Object.assign(image.style, { left: `${x * size}px`, top: `${y * size}px`, width: `${size}px`, height: `${size}px` });
      kept.set(src, image);
    }
  }
  for (const [src, image] of images) if (!kept.has(src)) image.remove();
  images = kept;
}

// Keeps the point (x, y) of the screen still.
function zoomBy(steps, x = frame.clientWidth / 2, y = frame.clientHeight / 2) {
  const next = clampZoom(zoom + steps), factor = 2 ** (next - zoom);
  [zoom, sheetX, sheetY] = [next, Math.round(x + (sheetX - x) * factor), Math.round(y + (sheetY - y) * factor)];
  draw();
}

// The same curve as address_at in curve.stet.
function addressAt(x, y) {
  let address = 0;
  for (let bit = 15; bit >= 0; bit--) {
    const right = (x >> bit) & 1, down = (y >> bit) & 1;
    address = address * 4 + 2 * right + (right ^ down);
    if (!down) [x, y] = [y ^ -right, x ^ -right];
  }
  return address;
}

// Each run's distance and size become its start and end.
for (const { runs } of [...map.tallies, ...map.deciders]) {
  for (let i = 0, end = 0; i < runs.length; i += 3) {
    runs[i] += end;
    end = runs[i + 1] += runs[i];
  }
}

// Visits each run that has addresses from start to just before end, with how many it has and its value.
function visitRuns(runs, start, end, visit) {
  let low = 0, high = runs.length / 3;
  while (low < high) {
    const middle = (low + high) >> 1;
    if (runs[3 * middle + 1] <= start) low = middle + 1; else high = middle;
  }
  for (let i = 3 * low; i < runs.length && runs[i] < end; i += 3) {
    visit(Math.min(runs[i + 1], end) - Math.max(runs[i], start), runs[i + 2]);
  }
}

function countIn(runs, start, end) {
  let count = 0;
  visitRuns(runs, start, end, (addresses, each) => { count += addresses * each; });
  return count;
}

function decidersOf(start, end) {
  return map.deciders.flatMap(({ name, runs }) => {
    const lines = new Set();
    visitRuns(runs, start, end, (_, line) => lines.add(line));
    return [...lines].sort((a, b) => a - b).map(line => `${name}:${line}`);
  });
}

function describe(x, y) {
  if (x < 0 || y < 0 || x >= side() || y >= side()) return "";
  const cell = pixel => Math.floor(pixel * 2 ** map.level / side());
  const bits = 2 * Math.max(map.level - 8 - zoom, 0), address = addressAt(map.left + cell(x), map.top + cell(y));
  const start = address - address % 2 ** bits, end = start + 2 ** bits;
  const owners = map.owners.filter(([from, to]) => from < end && start < to);
  const names = [...new Set(owners.map(([, , name]) => map.names[name]))];
  const dotted = [24, 16, 8, 0].map(shift => (start >>> shift) & 255).join(".");
  const counts = map.tallies.flatMap(({ title, runs }) => {
    const count = countIn(runs, start, end);
    return count ? `${title} ${count.toLocaleString("en-US")}` : [];
  });
  const listed = (lead, items, tail = "") => items.length ? lead + items.join(", ") + tail : "";
  const firstFive = items => items.length > 5 ? [...items.slice(0, 5), "…"] : items;
  const lines = decidersOf(start, end);
  return `${dotted}/${32 - bits}${listed(" ", firstFive(names))}${listed(": ", counts)}${listed(" (", firstFive(lines), ")")}`;
}

let grip = null, scrolled = 0;
frame.onpointerdown = event => {
  grip = [event.clientX - sheetX, event.clientY - sheetY];
  frame.setPointerCapture(event.pointerId);
};
frame.onpointerup = frame.onpointercancel = () => { grip = null; };
frame.onpointermove = event => {
  if (grip) {
    [sheetX, sheetY] = [Math.round(event.clientX - grip[0]), Math.round(event.clientY - grip[1])];
    draw();
  }
  element("readout").textContent = describe(event.clientX - sheetX, event.clientY - sheetY);
};
frame.addEventListener("wheel", event => {
  event.preventDefault();
  scrolled += event.deltaY;
  if (Math.abs(scrolled) < 100) return;  // A trackpad sends many small steps.
  zoomBy(-Math.sign(scrolled), event.clientX, event.clientY);
  scrolled = 0;
}, { passive: false });
frame.ondblclick = event => zoomBy(1, event.clientX, event.clientY);
element("in").onclick = () => zoomBy(1);
element("out").onclick = () => zoomBy(-1);
new ResizeObserver(draw).observe(frame);
</script>
