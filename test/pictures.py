#!/usr/bin/env python3
"""Checks the built program's pictures and counts against a Hilbert curve of its own."""
import bisect
import collections
import csv
import glob
import ipaddress
import itertools
import random
import zlib

from maps import INK, PROJECT, color, ink_in, labels_in, names_in, read_png, run

OPEN, BLOCKED, NO_RULE, STRIPE, STRIPE_GAP = "c77c1e", "1f4e8c", "2e3440", "f2c14e", "4a2d73"
OPENING_OUTLINE, CONFLICT_OUTLINE = "ff9c14", "fffb66"
BLOCKED_BORDER, BLOCKED_PLATE, OPEN_PLATE = "9aafcb", "112a4d", "6d4410"
MARK_RING, ONE_ALERT = "000000", "ff2d6f"
MARKS = {ONE_ALERT, "ff7ab8", "ffc9f0", "ffffff"}
LAST = 2**32 - 1


def lines(ranges):
    dotted = ipaddress.IPv4Address
    return (f"{kind} {dotted(a)}-{dotted(b)} {name}\n" for kind, a, b, name in ranges)


def contrast(one, other):
    """The contrast ratio of WCAG 2, which asks for 3 in a graphic that has to be seen."""
    def luminance(rgb):
        parts = [channel / 255 for channel in bytes.fromhex(rgb)]
        red, green, blue = [p / 12.92 if p <= 0.04045 else ((p + 0.055) / 1.055) ** 2.4 for p in parts]
        return 0.2126 * red + 0.7152 * green + 0.0722 * blue + 0.05
    return max(luminance(one), luminance(other)) / min(luminance(one), luminance(other))


def around(x, y):
    return {(x + dx, y + dy) for dx in (-1, 0, 1) for dy in (-1, 0, 1)}


def pixel_of(address, level, bits):
    """Where an address is in a picture 2^bits wide, of a view that's 2^level addresses wide."""
    x = y = 0
    for step in range(16):
        side = 1 << step
        turns = [(y, x), (x, y + side), (x + side, y + side), (2 * side - 1 - y, side - 1 - x)]
        x, y = turns[address >> 2 * step & 3]
    return [(n % (1 << level) << bits) >> level for n in (x, y)]


def addresses_in(x, y, bits):
    """The addresses of a pixel in a picture of all of IPv4."""
    block = range(2**32)
    for step in range(1, bits + 1):
        size = len(block) // 4
        quarters = [block[i * size:(i + 1) * size] for i in range(4)]
        wanted = [x >> bits - step, y >> bits - step]
        block = next(part for part in quarters if pixel_of(part[0], 16, step) == wanted)
    return block


def tile_color(folder, zoom, address, level):
    x, y = pixel_of(address, level, 8 + zoom)
    return color(f"{folder}/tiles/{zoom}/{x // 256}/{y // 256}.png", x % 256, y % 256)


def check_marks(folder, alerts, deepest):
    for address in alerts:
        assert color(f"{folder}/overview.png", *pixel_of(address, 16, 10)) in MARKS, address
        for zoom in range(deepest + 1):
            assert tile_color(folder, zoom, address, 16) in MARKS, (address, zoom)


def column_total(folder, column):
    with open(f"{folder}/counts.csv") as file:
        return sum(int(row[column]) for row in csv.DictReader(file))


def lone_alerts_show_at_every_zoom():
    alerts = [0, LAST, 2**31 - 1, 2**31] + [random.getrandbits(32) for _ in range(20)]
    run("lone", lines([("alert", address, address, "") for address in alerts]))
    check_marks("lone", alerts, 12)


def the_default_zoom_passes_crowded_ones():
    """The marks spread into about 1,200 tiles at zooms 6 to 8, but have just 400 at the deeper ones."""
    text = "".join(f"alert {first}.{second}.0.2\n" for first in range(1, 201) for second in [16, 80])
    totals = run("deep", text).totals
    assert totals == "0.0.0.0/0; 400 (0 outside the view); 0; 0; 0; 0; 0; 400; 6,130 (zoom 0 to 12)", totals


def every_address_has_its_color():
    base = 0xC0A80000
    allowed, denied = range(base + 1000, base + 40_001), range(base + 30_003, base + 65_536)
    run("rules", lines([("allow", allowed[0], allowed[-1], ""), ("deny", denied[0], denied[-1], "")]))
    colors = {(1, 0): {OPEN}, (0, 1): {BLOCKED}, (1, 1): {STRIPE, STRIPE_GAP}}
    conflicts = {tuple(pixel_of(address, 8, 8)) for address in range(denied[0], allowed[-1] + 1)}
    openings = {tuple(pixel_of(address, 8, 8)) for address in range(allowed[0], denied[0])}
    for address in range(allowed[0], denied[-1] + 1):
        expected = colors[address in allowed, address in denied]
        x, y = pixel_of(address, 8, 8)
        if (x, y) in conflicts and not conflicts.issuperset(around(x, y)):
            expected = {CONFLICT_OUTLINE}
        if (x, y) in openings and not openings.issuperset(around(x, y)) and conflicts.isdisjoint(around(x, y)):
            expected = {OPENING_OUTLINE}
        assert tile_color("rules", 0, address, 8) in expected


def a_first_match_is_outlined_and_never_hatched():
    base = 0xC0A80000
    allowed, hole = range(base + 1000, base + 40_001), range(base + 30_003, base + 31_000)
    rules = [("deny", hole[0], hole[-1], ""), ("allow", allowed[0], allowed[-1], ""), ("deny", 0, LAST, "")]
    run("first", lines(rules), "--first-match", "--zoom", "0")
    openings = {tuple(pixel_of(address, 8, 8)) for address in allowed if address not in hole}
    for x, y in itertools.product(range(256), repeat=2):
        expected = BLOCKED if (x, y) not in openings else OPEN if openings.issuperset(around(x, y)) else OPENING_OUTLINE
        assert color("first/tiles/0/0/0.png", x, y) == expected, (x, y)
    for path in ["first/overview.png", "first/legend.png"]:
        _, rows, palette = read_png(path)
        shown = {palette[3 * index:3 * index + 3].hex() for index in set(rows)}
        assert OPENING_OUTLINE in shown and shown.isdisjoint({STRIPE, STRIPE_GAP, CONFLICT_OUTLINE}), path


def lone_conflicts_can_be_seen():
    holes = random.sample(range(10 << 24, 11 << 24), 200)
    network = ("deny", 10 << 24, (11 << 24) - 1, "Everything that the company has, all blocked")
    run("holes", lines([network] + [("allow", hole, hole, "") for hole in holes]), "--zoom", "0")
    for path, bits in [("holes/overview.png", 10), ("holes/tiles/0/0/0.png", 8)]:
        conflicts = {tuple(pixel_of(hole, 12, bits)) for hole in holes}
        for x, y in conflicts:
            for near in around(x, y) - conflicts:
                if min(near) >= 0 and max(near) < 1 << bits:
                    assert contrast(color(path, x, y), color(path, *near)) >= 3, (path, x, y)


def a_lone_open_address_can_be_seen():
    host = int(ipaddress.IPv4Address("10.77.3.9"))
    denied = [("deny", 10 << 24, host - 1, ""), ("deny", host + 1, (11 << 24) - 1, "")]
    run("host", lines(denied + [("allow", host, host, "")]))
    shown = [color("host/overview.png", *pixel_of(host, 12, 10))]
    shown += [tile_color("host", zoom, host, 12) for zoom in range(6)]
    assert all(contrast(one, BLOCKED) >= 3 for one in shown), shown


def a_wrapped_label_is_whole_and_inside_at_every_zoom():
    first, last = 0x6000_0123, 0x9fff_fedc  # This lies across the seams between tiles.
    name = "Research and development laboratories of the northern region"
    run("label", lines([("deny", 0, LAST, ""), ("zone", first, last, name)]), "--zoom", "3")
    inks = []
    for zoom in range(4):
        ink = set()
        for path in glob.glob(f"label/tiles/{zoom}/*/*.png"):
            across, down = map(int, path.removesuffix(".png").split("/")[-2:])
            ink |= {(256 * across + x, 256 * down + y) for x, y in ink_in(path, 256)}
        for x, y in random.sample(sorted(ink), 50) + [min(ink), max(ink)]:
            block = addresses_in(x, y, 8 + zoom)
            assert first <= block[0] and block[-1] <= last, (zoom, x, y)
        inks.append(ink)
    assert [len(ink) / len(inks[0]) for ink in inks] == [1, 4, 9, 9]  # by the lettering's size
    assert ink_in("label/overview.png", 1024) == inks[2]


def the_demo_has_all_its_names_whole():
    with open(f"{PROJECT}/demo/company.txt") as file:
        demo = file.read()
    names = ["Branch offices", "Data center", "Databases", "Factory floor", "Finance", "Guest wifi", "Head office",
             "Public web servers", "Research lab", "Unassigned", "VPN pool", "Vendor access"]
    for folder, options, totals in [
        ("demo", [], "6,657; 42,162; 2,225; 14,492; 93"),
        ("demo-first", ["--first-match"], "7,169; 43,875; 0; 14,492; 93 (68 on open addresses)"),
    ]:
        assert f"10.20.0.0/16; 59 (0 outside the view); 12; {totals}; " in run(folder, demo, *options).totals
        for zoom in [None, 1, 2, 3, 4]:
            assert names_in(folder, zoom) == names, (folder, zoom)
        # The other five have no clear place in 256 pixels.
        assert names_in(folder, 0) == ["Branch offices", "Data center", "Factory floor", "Guest wifi", "Head office",
                                       "Unassigned", "VPN pool"]


def a_cut_label_moves():
    hosts = [f"10.0.0.{host}\n" for host in [234, 218, 128, 143, 149]]
    for name, text, options, totals in [
        ("Payments", "zone 10.0.0.0/24 Payments\ndeny 10.0.0.0/24\n" + "".join(f"alert {host}" for host in hosts),
         [], "10.0.0.0/24; 7 (0 outside the view); 1; 0; 256; 0; 0; 5"),
        ("Cameras", "zone 10.0.0.0/24 Cameras\n" + "".join(f"allow {host}" for host in hosts) + "deny 0.0.0.0/0\n",
         ["--first-match"], "10.0.0.0/24; 7 (0 outside the view); 1; 5; 251; 0; 0; 0 (0 on open addresses)"),
        ("Research lab", "zone 10.1.0.0/16 Research lab\nallow 10.1.0.0/16\ndeny 10.1.64.0-10.1.191.255\n",
         [], "10.1.0.0/16; 3 (0 outside the view); 1; 32,768; 0; 32,768; 0; 0"),
    ]:
        assert run(name, text, "--zoom", "0", *options).totals == f"{totals}; 1 (zoom 0 to 0)"
        assert names_in(name) == names_in(name, 0) == [name]


def a_label_hides_no_gap_between_denies():
    text = "zone 10.0.0.0/12 Payments\ndeny 10.0.0.0-10.3.16.242\ndeny 10.3.16.244-10.15.255.255\n"
    text += "".join(f"alert 10.{host}\n" for host in ["14.169.90", "13.170.86", "8.0.0", "8.255.14", "9.84.16"])
    totals = "10.0.0.0/12; 8 (0 outside the view); 1; 0; 1,048,575; 0; 1; 5; 1 (zoom 0 to 0)"
    assert run("gap", text, "--zoom", "0").totals == totals
    assert names_in("gap") == ["Payments"]
    shown = color("gap/overview.png", *pixel_of(int(ipaddress.IPv4Address("10.3.16.243")), 10, 10))
    assert shown == NO_RULE, shown


def labels_that_nothing_cuts_stay():
    text = ("zone 10.2.0.0/17 Head office\nzone 10.2.128.0/17 Guest wifi\n"
            "deny 10.2.0.0/17\nallow 10.2.128.0/17\nalert 10.2.0.9\n")
    totals = "10.2.0.0/16; 5 (0 outside the view); 2; 32,768; 32,768; 0; 0; 1; 1 (zoom 0 to 0)"
    assert run("uncut", text, "--zoom", "0").totals == totals

    # Each name is on one line, in the largest lettering, in the middle of its half.
    office, wifi = (411, 239, 201, 33), (420, 751, 183, 33)
    assert labels_in("uncut") == [("Head office", office), ("Guest wifi", wifi)]

    # Each rectangle is its left, top, width and height, and lies over those before it.
    expected = [[None] * 1024 for _ in range(1024)]
    for (left, top, width, height), colors in [
        ((0, 0, 1024, 511), {BLOCKED_BORDER}),
        ((1, 1, 1022, 510), {BLOCKED}),
        ((0, 511, 1024, 1), {BLOCKED}),  # Here the border gives way to the outline below.
        ((0, 512, 1024, 512), {OPENING_OUTLINE}),
        ((1, 513, 1022, 510), {OPEN}),
        (office, {BLOCKED_PLATE, INK}),
        (wifi, {OPEN_PLATE, INK}),
        ((10, 6, 8, 8), {MARK_RING}),
        ((11, 7, 6, 6), {ONE_ALERT}),
    ]:
        for row in expected[top:top + height]:
            row[left:left + width] = [colors] * width
    for x, y in itertools.product(range(1024), repeat=2):
        assert color("uncut/overview.png", x, y) in expected[y][x], (x, y)


def the_legend_and_the_palette_change_only_on_purpose():
    """legend.tests and palette.tests say what these have to show. This only notices any other change.
    After one that's meant, look at legend.png and put its checksum here."""
    run("legend", "zone 10.2.0.0/16\n", "--zoom", "0")
    _, legend, palette = read_png("legend/legend.png")
    assert zlib.crc32(legend + palette) == 0x9cba3756
    width, overview, overview_palette = read_png("legend/overview.png")
    assert (overview[1024 * (width + 1):], overview_palette) == (legend, palette)


def check_rows(folder, allowed, alerts):
    """Checks a sample of the rows, for a map of all of IPv4 whose allowed ranges are in order."""
    starts = [a for a, _ in allowed]
    totals = [0, *itertools.accumulate(b - a + 1 for a, b in allowed)]

    def open_below(address):
        begun = bisect.bisect_left(starts, address)
        return totals[begun] - (max(allowed[begun - 1][1] + 1 - address, 0) if begun else 0)

    alerts_by_pixel = collections.Counter(address >> 12 for address in alerts)
    with open(f"{folder}/counts.csv") as file:
        rows = [line.rstrip().split(",") for line in random.sample(file.readlines()[1:], 5000)]
    for x, y, addresses, open_count, _, _, _, alert_count in rows:
        network = ipaddress.IPv4Network(addresses)
        start = int(network[0])
        assert network.prefixlen == 20 and [int(x), int(y)] == pixel_of(start, 16, 10)
        assert int(open_count) == open_below(start + 4096) - open_below(start), addresses
        assert int(alert_count) == alerts_by_pixel[start >> 12], addresses


def a_million_ranges_add_up():
    ends = sorted(random.sample(range(2**32), 1_000_000))
    allowed = list(zip(ends[::2], ends[1::2]))
    alerts = [random.getrandbits(32) for _ in range(450_000)]
    ranges = [("allow", a, b, "") for a, b in allowed] + [("alert", a, a, "") for a in alerts]
    ranges += [("zone", n << 16, (n << 16) + 65_535, f"Site {n}") for n in range(50_000)]
    random.shuffle(ranges)
    run("large", lines(ranges), "--counts")
    assert column_total("large", "open") == sum(b - a + 1 for a, b in allowed)
    assert column_total("large", "alerts") == len(alerts)
    check_rows("large", allowed, alerts)
    check_marks("large", alerts[:1000], 5)


random.seed(1)
lone_alerts_show_at_every_zoom()
the_default_zoom_passes_crowded_ones()
every_address_has_its_color()
a_first_match_is_outlined_and_never_hatched()
lone_conflicts_can_be_seen()
a_lone_open_address_can_be_seen()
a_wrapped_label_is_whole_and_inside_at_every_zoom()
the_demo_has_all_its_names_whole()
a_cut_label_moves()
a_label_hides_no_gap_between_denies()
labels_that_nothing_cuts_stay()
the_legend_and_the_palette_change_only_on_purpose()
a_million_ranges_add_up()
