#!/usr/bin/env python3
"""Checks that huge names and crowded territories cost the built program little more than plain ones."""
import glob
import ipaddress
import itertools

from maps import INK, names_in, read_png, run


def check_cost(folder, line, piece, times, *options):
    """Compares a long name with a short one. It leaves room for drawing letters on every tile."""
    short = run(f"{folder}-short", [line, " word"], *options)
    long = run(folder, itertools.chain([line, " "], itertools.repeat(piece, times)), *options)
    assert long.seconds < 10 * short.seconds + 1, (folder, long, short)
    assert long.memory < short.memory + 20 + 10 * len(piece) * times / 2**20, (folder, long, short)


def ink_at_zoom(folder, zoom):
    tiles = map(read_png.__wrapped__, glob.glob(f"{folder}/tiles/{zoom}/*/*.png"))
    return sum(rows.count(palette.index(bytes.fromhex(INK)) // 3) for _, rows, palette in tiles)


def a_huge_name_is_cheap_and_whole():
    check_cost("huge", "zone 10.0.0.0/8", "word ", 180_000)
    dots = ink_at_zoom("huge-short", 0) // 3**2
    assert [ink_at_zoom("huge", zoom) for zoom in range(6)] == [0] * 5 + [180_000 * dots]


def no_shape_of_name_is_costly():
    ragged = "zone 10.0.0.1-10.170.170.170"  # This has several rooms to try.
    for folder, line, piece, times, *options in [
        ("too-many-words", ragged, "a ", 10_000_000),
        ("one-word", ragged, "w", 20_000_000),
        ("mostly-blank", ragged, "a" + " " * 1_000_000, 20),
        ("numbered", ragged, "B#1 ", 5_000_000),
        ("boxes", "zone 10.0.0.0/8", "é ", 400_000),
        ("long-lines", "zone 10.0.0.0/8", "word ", 180_000, "--zoom", "6"),
    ]:
        check_cost(folder, line, piece, times, *options)


def a_crowded_territory_is_searched_quickly():
    """A million alerts leave one clearing, which the name fits only at the deepest zoom."""
    clearing = range(0x9876_0000, 0x9877_0000)  # This is 32 pixels wide at zoom 5.
    alerts = [f"alert {ipaddress.IPv4Address(address)}\n" for address in range(0, 2**32, 4096) if address not in clearing]
    usual_seconds = run("nameless", ["deny 0.0.0.0/0\n"] + alerts).seconds
    seconds = run("crowded", ["deny 0.0.0.0/0 The net\n"] + alerts).seconds
    assert seconds < 5 * usual_seconds + 1, (seconds, usual_seconds)
    assert [names_in("crowded", zoom) for zoom in range(6)] == [[]] * 5 + [["The net"]]


def a_territory_full_of_gaps_is_searched_quickly():
    """Half a million denies leave gaps everywhere but in one /20, which is 32 pixels wide at zoom 3."""
    denies = [f"deny 10.{b}.{c}.{d}-10.{b}.{c}.{d + 30}\n" for b in range(256) for c in range(256) for d in range(0, 256, 32)]
    denies.append("deny 10.152.112.0/20\n")
    usual_seconds = run("zoneless", denies).seconds
    seconds = run("gaps", ["zone 10.0.0.0/8 The net\n"] + denies).seconds
    assert seconds < 5 * usual_seconds + 1, (seconds, usual_seconds)
    assert [names_in("gaps", zoom) for zoom in range(4)] == [[]] * 3 + [["The net"]]


# These two come first, while the script's own memory is small.
a_huge_name_is_cheap_and_whole()
no_shape_of_name_is_costly()
a_crowded_territory_is_searched_quickly()
a_territory_full_of_gaps_is_searched_quickly()
