#!/usr/bin/env python3
"""Reads the built program's pictures with zlib, and checks them against its own Hilbert curve."""
import csv
import functools
import ipaddress
import os
import random
import struct
import subprocess
import zlib

OPEN, BLOCKED, STRIPE, STRIPE_GAP, CONFLICT_EDGE = "c77c1e", "1f4e8c", "f2c14e", "4a2d73", "fffb66"
MARKS = {"ff2d6f", "ff7ab8", "ffc9f0", "ffffff"}
LAST = 2**32 - 1


def run(folder, ranges, *options):
    dotted = ipaddress.IPv4Address
    lines = "".join(f"{kind} {dotted(a)}-{dotted(b)} {name}\n" for kind, a, b, name in ranges)
    command = [os.environ["PROGRAM"], "-o", folder, *options]
    subprocess.run(command, input=lines.encode(), stdout=subprocess.DEVNULL, check=True)


@functools.cache
def read_png(path):
    with open(path, "rb") as file:
        data = file.read()
    assert data[:8] == b"\x89PNG\r\n\x1a\n"
    chunks, at = {}, 8
    while at < len(data):
        end = at + 8 + int.from_bytes(data[at:at + 4], "big")
        assert zlib.crc32(data[at + 4:end]) == int.from_bytes(data[end:end + 4], "big")
        chunks[data[at + 4:at + 8]] = data[at + 8:end]
        at = end + 4
    width, height = struct.unpack(">II", chunks[b"IHDR"][:8])
    rows = zlib.decompress(chunks[b"IDAT"])
    assert len(rows) == (width + 1) * height and not any(rows[::width + 1])
    return width, rows, chunks[b"PLTE"]


def color(path, x, y):
    width, rows, palette = read_png(path)
    index = rows[y * (width + 1) + 1 + x]
    return palette[3 * index:3 * index + 3].hex()


def contrast(one, other):
    """The contrast ratio of WCAG 2, which asks for 3 in a graphic that has to be seen."""
    def luminance(rgb):
        parts = [channel / 255 for channel in bytes.fromhex(rgb)]
        red, green, blue = [p / 12.92 if p <= 0.04045 else ((p + 0.055) / 1.055) ** 2.4 for p in parts]
        return 0.2126 * red + 0.7152 * green + 0.0722 * blue + 0.05
    return max(luminance(one), luminance(other)) / min(luminance(one), luminance(other))


def around(x, y):
    return {(x + dx, y + dy) for dx in (-1, 0, 1) for dy in (-1, 0, 1)}


def pixel_of(address, level, bits):
    """Where an address is in a picture 2^bits wide, of a view that's 2^level addresses wide."""
    x = y = 0
    for step in range(16):
        side = 1 << step
        turns = [(y, x), (x, y + side), (x + side, y + side), (2 * side - 1 - y, side - 1 - x)]
        x, y = turns[address >> 2 * step & 3]
    return [(n % (1 << level) << bits) >> level for n in (x, y)]


def tile_color(folder, zoom, address, level):
    x, y = pixel_of(address, level, 8 + zoom)
    return color(f"{folder}/tiles/{zoom}/{x // 256}/{y // 256}.png", x % 256, y % 256)


def check_marks(folder, alerts, deepest):
    for address in alerts:
        assert color(f"{folder}/overview.png", *pixel_of(address, 16, 10)) in MARKS, address
        for zoom in range(deepest + 1):
            assert tile_color(folder, zoom, address, 16) in MARKS, (address, zoom)


def column_total(folder, column):
    with open(f"{folder}/counts.csv") as file:
        return sum(int(row[column]) for row in csv.DictReader(file))


def lone_alerts_show_at_every_zoom():
    alerts = [0, LAST, 2**31 - 1, 2**31] + [random.getrandbits(32) for _ in range(20)]
    run("lone", [("alert", address, address, "") for address in alerts])
    check_marks("lone", alerts, 12)


def every_address_has_its_color():
    base = 0xC0A80000
    allowed, denied = range(base + 1000, base + 40_001), range(base + 30_003, base + 65_536)
    run("rules", [("allow", allowed[0], allowed[-1], ""), ("deny", denied[0], denied[-1], "")])
    colors = {(1, 0): {OPEN}, (0, 1): {BLOCKED}, (1, 1): {STRIPE, STRIPE_GAP}}
    conflicts = {tuple(pixel_of(address, 8, 8)) for address in range(denied[0], allowed[-1] + 1)}
    for address in range(allowed[0], denied[-1] + 1):
        expected = colors[address in allowed, address in denied]
        x, y = pixel_of(address, 8, 8)
        if (x, y) in conflicts and not conflicts.issuperset(around(x, y)):
            expected = {CONFLICT_EDGE}
        assert tile_color("rules", 0, address, 8) in expected


def lone_conflicts_can_be_seen():
    holes = random.sample(range(10 << 24, 11 << 24), 200)
    network = ("deny", 10 << 24, (11 << 24) - 1, "Everything that the company has, all blocked")
    run("holes", [network] + [("allow", hole, hole, "") for hole in holes], "--zoom", "0")
    for path, bits in [("holes/overview.png", 10), ("holes/tiles/0/0/0.png", 8)]:
        conflicts = {tuple(pixel_of(hole, 12, bits)) for hole in holes}
        for x, y in conflicts:
            for near in around(x, y) - conflicts:
                if min(near) >= 0 and max(near) < 1 << bits:
                    assert contrast(color(path, x, y), color(path, *near)) >= 3, (path, x, y)


def a_million_ranges_add_up():
    ends = sorted(random.sample(range(2**32), 1_000_000))
    allowed = list(zip(ends[::2], ends[1::2]))
    alerts = [random.getrandbits(32) for _ in range(450_000)]
    ranges = [("allow", a, b, "") for a, b in allowed] + [("alert", a, a, "") for a in alerts]
    ranges += [("zone", n << 16, (n << 16) + 65_535, f"Site {n}") for n in range(50_000)]
    random.shuffle(ranges)
    run("large", ranges, "--counts")
    assert column_total("large", "open") == sum(b - a + 1 for a, b in allowed)
    assert column_total("large", "alerts") == len(alerts)
    check_marks("large", alerts[:1000], 5)


random.seed(1)
lone_alerts_show_at_every_zoom()
every_address_has_its_color()
lone_conflicts_can_be_seen()
a_million_ranges_add_up()
