#!/usr/bin/env python3
"""Writes verse-stop.ttf, a font whose one character is U+06DD, drawn as a rosette."""
import math
from pathlib import Path
from struct import pack

VERSE_STOP = 0x6DD
EM, ADVANCE, ASCENT, DESCENT = 1000, 900, 800, 200
CENTER = (450, 280)


def scallops(valley, peak):
    """A clockwise ring of eight curves, as points that are on the outline and off it by turns."""
    points = []
    for step in range(16):
        radius, angle = (peak if step % 2 else valley), -(step + 1) * math.pi / 8
        x, y = CENTER[0] + radius * math.cos(angle), CENTER[1] + radius * math.sin(angle)
        points.append((round(x), round(y), step % 2 == 0))
    return points


contours = [scallops(310, 520), scallops(255, 440)[::-1], scallops(90, 97)]
points = sum(contours, [])
xs, ys, on_outline = zip(*points)
box = pack(">4h", min(xs), min(ys), max(xs), max(ys))


def steps(values):
    return b"".join(pack(">h", b - a) for a, b in zip((0,) + values, values))


glyph = pack(">h", 3) + box + pack(">4H", 15, 31, 47, 0) + bytes(on_outline) + steps(xs) + steps(ys)
name = "Verse Stop".encode("utf-16-be")

# Glyph 0 is the empty one that every font begins with.
tables = {
    "OS/2": pack(">HhHHH11h10x4I4sHHH3hHH", 0, ADVANCE, 400, 5, 0, *[0] * 15, b"    ", 64,
                 VERSE_STOP, VERSE_STOP, ASCENT, -DESCENT, 0, ASCENT, DESCENT),
    "cmap": pack(">4HI7H", 0, 1, 3, 1, 12, 4, 32, 0, 4, 4, 1, 0)
    + pack(">5H2h2H", VERSE_STOP, 0xFFFF, 0, VERSE_STOP, 0xFFFF, 1 - VERSE_STOP, 1, 0, 0),
    "glyf": glyph,
    "head": pack(">4I2H16x", 1 << 16, 1 << 16, 0, 0x5F0F3CF5, 3, EM) + box + pack(">5h", 0, 8, 2, 0, 0),
    "hhea": pack(">I3hH5h12xH", 1 << 16, ASCENT, -DESCENT, 0, ADVANCE, 0, 0, max(xs), 1, 0, 2),
    "hmtx": pack(">HhHh", ADVANCE, 0, ADVANCE, min(xs)),
    "loca": pack(">3H", 0, 0, len(glyph) // 2),
    "maxp": pack(">I6H16x", 1 << 16, 2, len(points), len(contours), 0, 0, 2),
    "name": pack(">9H", 0, 1, 18, 3, 1, 0x409, 1, len(name), 0) + name,
    "post": pack(">I28x", 3 << 16),
}

directory, body = pack(">I4H", 1 << 16, len(tables), 128, 3, 32), b""
for tag, table in tables.items():
    padded = table + bytes(-len(table) % 4)
    checksum = sum(int.from_bytes(padded[i:i + 4], "big") for i in range(0, len(padded), 4))
    offset = 12 + 16 * len(tables) + len(body)
    directory += tag.encode() + pack(">3I", checksum % 2**32, offset, len(table))
    body += padded

Path(__file__).with_name("verse-stop.ttf").write_bytes(directory + body)
