"""Prints digests.txt, which has a digest of each standard curve's table at each bit depth.

This shares no method with the package. It inverts each standard's formula in 70-digit decimals,
and rounds the answer to a float. It takes a few minutes.
"""
import hashlib
import math
import struct
from decimal import Context, Decimal as D, getcontext
from fractions import Fraction

getcontext().prec = 70

# Each has its decoding exponent, offset, toe slope and toe end.
CURVES = {
    "srgb": (D("2.4"), D("0.055"), D("12.92"), D("0.0031308")),
    "bt709": (1 / D("0.45"), D("0.099"), D("4.5"), D("0.018")),
    "adobe_rgb": (D("2.19921875"), D(0), D(0), D(0)),
    "prophoto": (D("1.8"), D(0), D(16), D("0.001953125")),
    "lightness": (D(3), D("0.16"), (D(29) / 3) ** 3 / 100, (D(6) / 29) ** 3),
    "png_gamma": (D(100000) / 45455, D(0), D(0), D(0)),
    "icc_gamma": (D(144179) / 65536, D(0), D(0), D(0)),
}


def light_at(curve, signal):
    gamma, offset, slope, toe_end = curve
    if signal < slope * toe_end:
        return signal / slope
    return max(toe_end, ((signal + offset) / (1 + offset)) ** gamma)


def float_bits(light, rounding):
    # Dropping the last digits restores a light that's exactly a float.
    exact = Fraction(Context(prec=60).plus(light))
    spacing = Fraction(2) ** (math.frexp(exact)[1] - 24)
    return struct.unpack("<I", struct.pack("<f", rounding(exact / spacing) * spacing))[0]


def describe(curve, max_level):
    starts = [0]
    for level in range(max_level):
        starts.append(float_bits(light_at(curve, (level + D("0.5")) / max_level), math.ceil))
        if starts[-1] == starts[-2]:
            return f"skips {level}"
    starts.append(0x3F800001)

    digest = hashlib.sha256()
    for level in range(max_level + 1):
        nearest = float_bits(light_at(curve, D(level) / max_level), round)
        light = min(max(nearest, starts[level]), starts[level + 1] - 1)
        digest.update(struct.pack("<II", starts[level], light))
    return digest.hexdigest()[:16]


for name, curve in CURVES.items():
    for depth in range(1, 17):
        print(name, depth, describe(curve, 2**depth - 1))
