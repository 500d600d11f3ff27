"""Prints the fixed values in tests/format.tests and coder/pattern.tests.

It follows the descriptions at the top of coder/pattern.stet and coder/packet.stet, and shares no
code with the package. Those values are what sensors in the field send, so they never change.
"""

import itertools
import math
import struct
import zlib


def signs(sensor, day, block, time):
    position = sensor * 2**48 + day * 2**32 + block * 2**16 + time
    z = (position + 1) * 0x9E3779B97F4A7C15 % 2**64
    z = (z ^ z >> 30) * 0xBF58476D1CE4E5B9 % 2**64
    z = (z ^ z >> 27) * 0x94D049BB133111EB % 2**64
    return (z ^ z >> 31) // 2**32


def signed_total(sensor, day, index, readings):
    return sum(
        -reading if signs(sensor, day, index // 32, time) >> index % 32 & 1 else reading
        for time, reading in enumerate(readings)
        if reading is not None
    )


def code(sensor, day, index, step, readings):
    total = signed_total(sensor, day, index, readings)
    steps = (2 * abs(total) + step) // (2 * step)
    return -steps if total < 0 else steps


def gaps(readings):
    """Yields the first time and the length of each run of missed readings, which are None."""
    for is_missed, run in itertools.groupby(range(len(readings)), lambda time: readings[time] is None):
        if is_missed:
            times = list(run)
            yield times[0], len(times)


def packets(sensor, day, sum_count, step, frame_size, readings):
    codes = [code(sensor, day, index, step, readings) for index in range(sum_count)]
    width = next(w for w in range(1, 33) if all(-(2**w) <= 2 * c < 2**w for c in codes))
    listed = [struct.pack("<2H", *gap) for gap in gaps(readings)]
    counts = sum_count // 32 | len(listed) << 4
    per_packet = (frame_size - 16 - 4 * len(listed)) * 8 // width
    for first in range(0, sum_count, per_packet):
        run = codes[first : first + per_packet]
        last = first + len(run) - 1
        body = struct.pack("<4H4B", sensor, day, len(readings), step, counts, first, last, width)
        body += b"".join(listed)
        bits = sum(c % 2**width << i * width for i, c in enumerate(run))
        body += bits.to_bytes((len(run) * width + 7) // 8, "little")
        yield (body + struct.pack("<I", zlib.crc32(b"sumcoder 1" + body))).hex()


for seed in [
    (1, 0, 0, 0),
    (0, 1, 0, 0),
    (0, 0, 1, 0),
    (7, 100, 2, 1439),
    (100, 7, 2, 1439),
    (0x8421, 0x9ABC, 5, 0xFEDC),
    (65535, 65535, 7, 65534),
]:
    print(seed, hex(signs(*seed)))

# 2000 + 400 sin(2 pi (time + 0.5) / 24), and 250 more from reading 9 on.
short_day = [
    2052, 2153, 2244, 2317, 2370, 2397, 2397, 2370, 2317, 2494, 2403, 2302,
    2198, 2097, 2006, 1933, 1880, 1853, 1853, 1880, 1933, 2006, 2097, 2198,
]
print("short day", *packets(1207, 300, 64, 10, 51, short_day), sep="\n")

# The least-squares amounts of that day's three shapes, and the mismatch of the curve that they give.
shapes = [
    [int(time >= 9) for time in range(24)],
    [math.sin(2 * math.pi * (time + 0.5) / 24) for time in range(24)],
    [1] * 24,
]
sums = [10 * code(1207, 300, index, 10, short_day) for index in range(64)]
rows = [[signed_total(1207, 300, index, shape) for shape in shapes] for index in range(64)]
amounts = [0, 0, 0]
left = lambda i: sums[i] - sum(a * x for a, x in zip(amounts, rows[i]))
fitting = [i for i in range(64) if i % 4 != 3]
for k in [0, 1, 2] * 1000:
    amounts[k] += sum(rows[i][k] * left(i) for i in fitting) / sum(rows[i][k] ** 2 for i in fitting)
print("amounts", amounts, "mismatch", math.sqrt(sum(left(i) ** 2 for i in range(3, 64, 4)) / 16 / 24))

broken_day = [None] * 2 + short_day[:10] + [None] * 300 + short_day[10:] + [None]
print("broken day", *packets(1207, 300, 32, 10, 51, broken_day), sep="\n")

longest_day = [time * 40503 % 65536 - 32768 for time in range(65535)]
print("longest day", *packets(65534, 40000, 256, 65535, 56, longest_day), sep="\n")
