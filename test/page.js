// Runs the script of the built program's index.html on a stand-in for the DOM, and drives it only
// through its events. What it names is checked against counts.csv, the tiles and the input.
"use strict";
const assert = require("assert/strict");
const { execFileSync } = require("child_process");
const fs = require("fs");
const vm = require("vm");
const zlib = require("zlib");

const WIDTH = 1200, HEIGHT = 900;
const MARKS = ["ff2d6f", "ff7ab8", "ffc9f0", "ffffff"];

let seed = 1;
const below = limit => Math.floor((seed = seed * 48271 % 2147483647) / 2147483647 * limit);
const dotted = address => [24, 16, 8, 0].map(shift => Math.floor(address / 2 ** shift) % 256).join(".");
const parsed = text => text.split(".").reduce((sum, part) => 256 * sum + Number(part), 0);
const withCommas = count => String(count).replace(/\B(?=(\d{3})+$)/g, ",");

function run(folder, lines, ...options) {
  return execFileSync(process.env.PROGRAM, ["-o", folder, ...options], { input: lines.join("\n"), encoding: "utf8" });
}

// The textbook construction, which shares nothing with the page's.
function cellOf(address) {
  let x = 0, y = 0;
  for (let side = 1; side < 65536; side *= 2, address = Math.floor(address / 4)) {
    [x, y] = [[y, x], [x, y + side], [x + side, y + side], [2 * side - 1 - y, side - 1 - x]][address % 4];
  }
  return [x, y];
}

function tileColor(path, x, y) {
  const file = fs.readFileSync(path), chunks = {};
  for (let at = 8; at < file.length; at += 12 + file.readUInt32BE(at)) {
    chunks[file.toString("latin1", at + 4, at + 8)] = file.subarray(at + 8, at + 8 + file.readUInt32BE(at));
  }
  const index = zlib.inflateSync(chunks.IDAT)[257 * y + 1 + x];
  return chunks.PLTE.toString("hex", 3 * index, 3 * index + 3);
}

function open(folder) {
  const html = fs.readFileSync(`${folder}/index.html`, "utf8");
  const images = new Set(), elements = {};
  for (const [, id] of html.matchAll(/<\w+ id="(\w+)"/g)) {
    elements[id] = {
      style: {}, clientWidth: WIDTH, clientHeight: HEIGHT,
      setPointerCapture() {},
      addEventListener(name, listener) { this[`on${name}`] = listener; },
      appendChild(image) { images.add(image); return image; },
    };
  }
  const entities = { quot: '"', amp: "&", lt: "<", gt: ">", "#39": "'" };
  const json = html.match(/data-json="([^"]*)"/)[1].replace(/&(#?\w+);/g, (_, name) => entities[name]);
  elements.map.dataset = { json };
  vm.runInNewContext(html.match(/<script>(.*)<\/script>/s)[1], {
    document: { getElementById: id => elements[id] },
    Image: class { style = {}; remove() { images.delete(this); } },
    ResizeObserver: class { constructor(resized) { this.observe = resized; } },
  });

  const { screen, sheet, readout } = elements;
  const box = ({ style }) => [style.left, style.top, style.width].map(parseFloat);
  const event = ([clientX, clientY], more) => ({ clientX, clientY, preventDefault() {}, ...more });
  return {
    legend: elements.legend,
    side: () => box(sheet)[2],
    onScreen: (x, y) => [box(sheet)[0] + x, box(sheet)[1] + y],
    click: id => elements[id].onclick(),
    doubleClick: at => screen.ondblclick(event(at)),
    scroll: (at, deltaY) => screen.onwheel(event(at, { deltaY })),
    drag(from, to) {
      screen.onpointerdown(event(from));
      screen.onpointermove(event(to));
      screen.onpointerup(event(to));
    },
    point(at) {
      screen.onpointermove(event(at));
      return readout.textContent;
    },
    colorAt([screenX, screenY]) {
      const x = screenX - box(sheet)[0], y = screenY - box(sheet)[1];
      const under = [...images].filter(image => {
        const [left, top, size] = box(image);
        return left <= x && x < left + size && top <= y && y < top + size;
      });
      assert.equal(under.length, 1);
      const [left, top, size] = box(under[0]), scaled = offset => Math.floor(offset * 256 / size);
      return tileColor(`${folder}/${under[0].src}`, scaled(x - left), scaled(y - top));
    },
  };
}

let mapCount = 0;

// Maps the lines and opens the page, in which `readoutFor` points at an address's top left pixel.
function mapped(lines, ...options) {
  const folder = `map${++mapCount}`, printed = run(folder, lines, ...options), page = open(folder);
  const cells = 2 ** (16 - printed.match(/^view .*\/(\d+)$/m)[1] / 2);  // across the view
  const placeOf = address => page.onScreen(...cellOf(parsed(address)).map(n => Math.floor(n % cells * page.side() / cells)));
  return { ...page, printed, placeOf, readoutFor: address => page.point(placeOf(address)) };
}

// What the page should say of a network: the owners of its addresses, in order of address, and their
// counts. It's cut wherever a range starts or ends, so that each piece's addresses are all alike.
// In a first match, each range has the `place` where it was written.
function description(ranges, network) {
  const [text, prefix] = network.split("/"), start = parsed(text), end = start + 2 ** (32 - prefix);
  const inside = ranges.flatMap(range => [range.start, range.end]).filter(at => start < at && at < end);
  const cuts = [...new Set([start, ...inside])].sort((a, b) => a - b);
  const owners = new Set(), deciders = new Set(), counts = { open: 0, blocked: 0, conflict: 0, "no rule": 0, alerts: 0 };
  cuts.forEach((at, i) => {
    const size = (cuts[i + 1] ?? end) - at, covering = ranges.filter(range => range.start <= at && at < range.end);
    const all = kind => covering.filter(range => range.kind === kind);
    const [smallest] = all("zone").sort((a, b) => (a.end - a.start) - (b.end - b.start));
    if (smallest) owners.add(smallest.name);
    const first = covering.find(range => range.place && (range.kind === "allow" || range.kind === "deny"));
    deciders.add(first);
    if (first) counts[first.kind === "allow" ? "open" : "blocked"] += size;
    else if (all("allow").length) counts[all("deny").length ? "conflict" : "open"] += size;
    else if (all("deny").length) counts.blocked += size;
    else if (smallest) counts["no rule"] += size;
    counts.alerts += size * all("alert").length;
  });
  const names = owners.size > 5 ? [...[...owners].slice(0, 5), "…"] : [...owners];
  const numbers = Object.entries(counts).filter(([, count]) => count).map(([word, count]) => `${word} ${withCommas(count)}`);
  const places = ranges.filter(range => deciders.has(range)).map(range => range.place);
  const cited = places.length ? ` (${places.slice(0, 5).join(", ")}${places.length > 5 ? ", …" : ""})` : "";
  return network + (names.length ? ` ${names.join(", ")}` : "") + (numbers.length ? `: ${numbers.join(", ")}` : "") + cited;
}

// Shuffles the ranges into three files, with a comment before each line, and returns the files' names.
function writeFiles(ranges, lineOf) {
  ranges.forEach((_, i) => {
    const other = below(i + 1);
    [ranges[i], ranges[other]] = [ranges[other], ranges[i]];
  });
  const files = [`z "<b>&amp;'.txt`, "m, é.txt", "a.txt"], share = Math.ceil(ranges.length / files.length);
  files.forEach((file, n) => {
    const own = ranges.slice(n * share, (n + 1) * share);
    own.forEach((range, i) => { range.place = `${file}:${2 * i + 2}`; });
    fs.writeFileSync(file, own.map(range => `# next\n${lineOf(range)}\n`).join(""));
  });
  return files;
}

function checkView(start, level, isFirstMatch = false) {
  const folder = `map-${start}-${level}-${isFirstMatch}`, size = 4 ** level;
  const some = (count, kind) => Array.from({ length: count }, (_, i) => {
    const first = start + below(size), length = 1 + below((start + size - first) / 2 ** below(2 * level));
    return { kind, start: first, end: first + length, name: kind === "zone" ? `"Zürich" <b>&amp; '${i % 15}'` : "" };
  });
  const wide = [...some(20, "zone"), ...some(8, "allow"), ...some(8, "deny"), ...some(4, "alert")];
  const alerts = [...new Set([start, start + size - 1, ...wide.flatMap(range => [range.start, range.end - 1])])];
  const ranges = [...wide, ...alerts.map(address => ({ kind: "alert", start: address, end: address + 1, name: "" }))];
  const lineOf = range => `${range.kind} ${dotted(range.start)}-${dotted(range.end - 1)} ${range.name}`;
  if (isFirstMatch) {
    if (level % 2) ranges.push({ kind: "deny", start: 0, end: 2 ** 32, name: "" });
    run(folder, [], ...writeFiles(ranges, lineOf), "--first-match", "--counts", "--zoom", "2");
  } else {
    run(folder, ranges.map(lineOf), "--counts", "--zoom", "2");
  }

  // The page opens as wide as the overview, so counts.csv says what's at each pixel.
  const page = open(folder);
  assert.equal(page.side(), 1024);
  const rows = fs.readFileSync(`${folder}/counts.csv`, "utf8").trim().split("\n").slice(1);
  for (let i = 0; i < 1000; i++) {
    const [x, y, network] = rows[below(rows.length)].split(",");
    assert.equal(page.point(page.onScreen(Number(x), Number(y))), description(ranges, network));
  }

  // At every zoom, an alert's mark is under the pointer when the page names its address. There's one
  // at each end of every range, where a pixel's addresses differ.
  for (let i = 0; i < 3; i++) page.click("out");
  const lastBits = Math.max(12, level + 2);
  for (let bits = 8; bits <= lastBits; bits++, page.click("in")) {
    assert.equal(page.side(), 2 ** bits);
    const hostBits = 2 * Math.max(level - bits, 0);
    for (const address of alerts) {
      const [x, y] = cellOf(address).map(n => Math.floor((n % 2 ** level + below(16) / 16) * 2 ** (bits - level)));
      const pointer = [below(WIDTH), below(HEIGHT)];
      page.drag(page.onScreen(x, y), pointer);
      const network = `${dotted(address - address % 2 ** hostBits)}/${32 - hostBits}`;
      assert.equal(page.point(pointer), description(ranges, network));
      assert.ok(MARKS.includes(page.colorAt(pointer)), `${network} has no mark at ${bits} bits`);
    }

    // Anywhere else, on a range or not, the counts are those of the addresses that it names.
    const side = page.side();
    for (let i = 0; i < 50; i++) {
      const said = page.point(page.onScreen(below(4 * side) / 4, below(4 * side) / 4));
      assert.equal(said, description(ranges, said.match(/^[\d./]+/)[0]));
    }

    for (const outside of [[-1, 0], [0, -1], [side, 0], [0, side]]) assert.equal(page.point(page.onScreen(...outside)), "");
  }
  assert.equal(page.side(), 2 ** lastBits);
}

// The page zooms until an address is four pixels wide, or two steps past its tiles if that's farther.
function anyAddressCanBeNamed(level, zoom) {
  const folder = `deep-${level}-${zoom}`, size = 4 ** level, start = below(4 ** (16 - level)) * size;
  const hosts = [start, start + size - 1, ...Array.from({ length: 8 }, () => start + below(size))];
  const ranges = hosts.flatMap((host, i) => [i % 2 ? "allow" : "deny", "alert"].map(kind => ({ kind, start: host, end: host + 1 })));
  const printed = run(folder, ranges.map(range => `${range.kind} ${dotted(range.start)}`), ...zoom === null ? [] : ["--zoom", zoom]);
  const deepest = Number(printed.match(/zoom 0 to (\d+)/)[1]), page = open(folder);
  for (let i = 0; i < 20; i++) page.click("in");
  assert.equal(page.side(), Math.max(4 * 2 ** level, 1024 * 2 ** deepest), folder);

  const width = page.side() / 2 ** level;
  for (const address of [...hosts, ...hosts.map(host => Math.max(host - 1, start)), start + below(size)]) {
    for (const offset of [0, width - 1]) {
      const pointer = [below(WIDTH), below(HEIGHT)];
      page.drag(page.onScreen(...cellOf(address).map(n => n % 2 ** level * width + offset)), pointer);
      assert.equal(page.point(pointer), description(ranges, `${dotted(address)}/32`));
      if (hosts.includes(address)) assert.ok(MARKS.includes(page.colorAt(pointer)), `${dotted(address)} has no mark`);
    }
  }
}

function zoomingKeepsTheAddressUnderThePointer() {
  run("still", ["zone 192.168.7.0/24 Lab"]);
  const page = open("still"), pointer = page.onScreen(352, 736), named = page.point(pointer);
  const steps = [
    [() => page.scroll(pointer, -60), 1024],
    [() => page.scroll(pointer, -60), 2048],
    [() => page.doubleClick(pointer), 4096],
    [() => page.scroll(pointer, 120), 2048],
  ];
  for (const [step, side] of steps) {
    step();
    assert.deepEqual([page.side(), page.point(pointer)], [side, named]);
  }
}

function aCrowdedPixelNamesFiveTerritories() {
  const zones = [..."ABCDEF"].map((name, i) => `zone 0.0.0.${i} ${name}`);
  for (const [count, readout] of [
    [5, "0.0.0.0/20 A, B, C, D, E: no rule 5"],
    [6, "0.0.0.0/20 A, B, C, D, E, …: no rule 6"],
  ]) {
    assert.equal(mapped(zones.slice(0, count), "--view", "0.0.0.0/0", "--zoom", "2").readoutFor("0.0.0.0"), readout);
  }
}

function aFlaggedHostSaysWhetherItIsOpen() {
  const opened = ["deny 10.0.0.0-10.0.0.4", "allow 10.0.0.5", "deny 10.0.0.6-10.0.0.255"];
  for (const [lines, options, readout] of [
    [["deny 10.0.0.0/24", "alert 10.0.0.5"], [], "10.0.0.5/32: blocked 1, alerts 1"],
    [["zone 10.0.0.0/24 Lab", ...opened, "alert 10.0.0.5", "alert 10.0.0.5 again"], [], "10.0.0.5/32 Lab: open 1, alerts 2"],
    [[...opened, ...Array(1200).fill("alert 10.0.0.5")], ["--view", "0.0.0.0/4"], "10.0.0.0/24: open 1, blocked 255, alerts 1,200"],
    [["deny 10.0.0.128/25"], ["--view", "10.0.0.0/24"], "10.0.0.5/32"],
  ]) {
    assert.equal(mapped(lines, "--zoom", "0", ...options).readoutFor("10.0.0.5"), readout);
  }
}

function oneHostCanBeNamedOnAMapOfAllOfIPv4() {
  for (const [allowed, readout] of [
    ["10.0.0.5", "10.0.0.5/32 Company: open 1, alerts 1 (standard input:3)"],
    ["10.0.0.6", "10.0.0.5/32 Company: blocked 1, alerts 1 (standard input:4)"],
  ]) {
    const lines = ["zone 10.0.0.0/8 Company", "zone 192.168.0.0/16 Lab", `allow ${allowed}`, "deny 0.0.0.0/0", "alert 10.0.0.5"];
    const page = mapped(lines, "--first-match");
    assert.match(page.printed, /^tiles +1,365 \(zoom 0 to 5\)$/m);
    for (let i = 0; i < 20; i++) page.click("in");
    page.drag(page.placeOf("10.0.0.5"), [600, 450]);
    assert.equal(page.point([600, 450]), readout);
  }
}

function thePointerCitesFiveLinesInInputOrder() {
  const lab = ["zone 10.0.0.0/24 Lab", "allow 10.0.0.5", "alert 10.0.0.5", "alert 10.0.0.5", "allow 10.0.0.5", "", "", ""];

  // These are in falling order of address, and their numbers would sort wrongly as text.
  const hosts = count => [...Array(997).fill(""), ...Array.from({ length: count }, (_, i) => `allow 10.0.0.${9 - i}`)];
  const five = "rules.txt:998, rules.txt:999, rules.txt:1000, rules.txt:1001, rules.txt:1002";
  for (const [lines, readout] of [
    [[...lab, "deny 0.0.0.0/0"], "10.0.0.0/28 Lab: open 1, blocked 15, alerts 2 (rules.txt:2, rules.txt:9)"],
    [["zone 10.0.0.0/24 Lab", "deny 10.0.0.16"], "10.0.0.0/28 Lab: no rule 16"],
    [hosts(5), `10.0.0.0/28: open 5 (${five})`],
    [hosts(6), `10.0.0.0/28: open 6 (${five}, …)`],
  ]) {
    fs.writeFileSync("rules.txt", lines.join("\n"));
    const page = mapped([], "rules.txt", "--first-match", "--view", "10.0.0.0/8", "--zoom", "0");
    assert.match(page.legend.alt, /^First match\./);
    assert.doesNotMatch(page.legend.alt, /hatched|conflict/);
    assert.equal(page.readoutFor("10.0.0.0"), readout);
  }
}

// The views are of every size, and the curve runs through them in all of its directions.
for (let level = 0; level <= 16; level++) checkView(below(4 ** (16 - level)) * 4 ** level, level);
checkView(2 ** 32 - 256, 4);
zoomingKeepsTheAddressUnderThePointer();
aCrowdedPixelNamesFiveTerritories();
aFlaggedHostSaysWhetherItIsOpen();
for (const level of [0, 1, 4, 9, 12, 15, 16]) checkView(below(4 ** (16 - level)) * 4 ** level, level, true);
checkView(2 ** 32 - 1024, 5, true);
thePointerCitesFiveLinesInInputOrder();
for (let level = 0; level <= 16; level++) {
  for (const zoom of [0, 1 + below(Math.max(level - 4, 2)), null]) anyAddressCanBeNamed(level, zoom);
}
oneHostCanBeNamedOnAMapOfAllOfIPv4();
