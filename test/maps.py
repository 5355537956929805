"""Runs the built program, and reads its pictures and their labels back with zlib."""
import collections
import functools
import os
import re
import struct
import subprocess
import zlib

INK = "e8ecf2"
PROJECT = os.path.dirname(os.path.dirname(os.path.abspath(__file__)))

# `totals` are the printed ones, without their titles. `seconds` is the time spent computing, which
# other load hardly changes. `memory` is the peak in MB, and includes the script's own.
Run = collections.namedtuple("Run", "totals seconds memory")


def run(folder, text, *options):
    """Maps the text, which may come in pieces so that the script needn't hold it all."""
    with open("input", "w", encoding="utf-8") as file:
        file.writelines(text)
    command = [os.environ["PROGRAM"], "input", "-o", folder, *options]
    with subprocess.Popen(command, stdout=subprocess.PIPE, text=True) as child:
        printed = child.stdout.read().splitlines()
        _, status, usage = os.wait4(child.pid, 0)
    assert status == 0, (folder, status)
    return Run("; ".join(line[13:] for line in printed[:9]), usage.ru_utime, usage.ru_maxrss / 1024)


@functools.cache
def read_png(path):
    with open(path, "rb") as file:
        data = file.read()
    assert data[:8] == b"\x89PNG\r\n\x1a\n"
    chunks, at = {}, 8
    while at < len(data):
        end = at + 8 + int.from_bytes(data[at:at + 4], "big")
        assert zlib.crc32(data[at + 4:end]) == int.from_bytes(data[end:end + 4], "big")
        chunks[data[at + 4:at + 8]] = data[at + 8:end]
        at = end + 4
    width, height = struct.unpack(">II", chunks[b"IHDR"][:8])
    rows = zlib.decompress(chunks[b"IDAT"])
    assert len(rows) == (width + 1) * height and not any(rows[::width + 1])
    return width, rows, chunks[b"PLTE"]


def color(path, x, y):
    width, rows, palette = read_png(path)
    index = rows[y * (width + 1) + 1 + x]
    return palette[3 * index:3 * index + 3].hex()


def ink_in(path, height):
    width, rows, palette = read_png(path)
    ink = palette.index(bytes.fromhex(INK)) // 3
    found = [i for i, index in enumerate(rows[:height * (width + 1)]) if index == ink]
    return {(i % (width + 1) - 1, i // (width + 1)) for i in found}


def glyph_table():
    with open(f"{PROJECT}/src/font.txt") as file:
        sheet = file.read().splitlines()
    return {tuple(row[i % 16 * 6:][:5] for row in sheet[i // 16 * 10:][:9]): chr(32 + i) for i in range(95)}


def read_plate(rows, size, glyphs):
    """The words on a plate whose dots are this size, or None unless it's all whole letters."""
    dots = [row[::size] for row in rows[::size]]
    enlarged = ["".join(dot * size for dot in row) for row in dots for _ in range(size)]
    if enlarged != rows or len(dots) % 10 != 1 or len(dots[0]) % 6 != 1:
        return None
    words = []
    for top in range(1, len(dots), 10):
        for indent in [1, 4]:  # A line is centered, so it may start half a letter in.
            lefts = range(indent, len(dots[0]) - 5, 6)
            letters = [glyphs.get(tuple(row[left:left + 5] for row in dots[top:top + 9])) for left in lefts]
            if None not in letters and "".join(letters).strip():
                words += "".join(letters).split()
                break
        else:
            return None
    return " ".join(words) or None


def labels_in(folder, zoom=None):
    """Reads each label of the overview or a zoom, and returns its text, or None if it's cut, and its plate."""
    def rows_of(path, side):
        if not os.path.exists(path):
            return [bytes(side)] * side
        width, rows, _ = read_png.__wrapped__(path)
        return [rows[y * (width + 1) + 1:][:side] for y in range(side)]

    picture = rows_of(f"{folder}/overview.png", 1024) if zoom is None else [
        b"".join(parts) for y in range(1 << zoom)
        for parts in zip(*(rows_of(f"{folder}/tiles/{zoom}/{x}/{y}.png", 256) for x in range(1 << zoom)))]

    # The last third of the colors before the ink are the plates'.
    ink = read_png(f"{folder}/legend.png")[2].index(bytes.fromhex(INK)) // 3
    symbols = (" " * (ink // 3 * 2) + "." * (ink // 3) + "#").ljust(256).encode()
    plates, above = [], {}
    for y, row in enumerate(picture):
        here = {}
        for run in re.finditer("[.#]+", row.translate(symbols).decode()):
            if run.span() not in above:
                plates.append((run.start(), y, []))
                above[run.span()] = plates[-1][2]
            here[run.span()] = above[run.span()]
            here[run.span()].append(run[0])
        above = here

    glyphs = glyph_table()
    return [(read_plate(rows, 3, glyphs) or read_plate(rows, 2, glyphs) or read_plate(rows, 1, glyphs),
             (x, y, len(rows[0]), len(rows))) for x, y, rows in plates]


def names_in(folder, zoom=None):
    found = labels_in(folder, zoom)
    assert all(name for name, _ in found), (folder, zoom, found)
    return sorted(name for name, _ in found)
