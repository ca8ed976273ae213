// Describes a transfer curve, and has the common ones.
import ./fraction { Fraction }

// A curve from linear light to a signal, both from 0 to 1:
//
//   toe_slope * light                         if light < toe_end
//   (1 + offset) * light^exponent - offset    otherwise
//
// The exponent is the one that encodes, so for "gamma 2.2" it's 10/22. Leave the other fields out
// for a pure power.
pub data Curve {
  exponent: Fraction,
  offset: Fraction = Fraction(0),
  toe_slope: Fraction = Fraction(0),
  toe_end: Fraction = Fraction(0),
}

// Returns true if the exponent is positive, and its terms are below 2^32. They're used as powers,
// and a Power's exponent has 32 bits.
pub fn Curve.has_usable_exponent(self) -> Bool {
  0 < @exponent.numerator < 1 << 32 and @exponent.denominator < 1 << 32
}

// Whether neither the toe nor the power part slopes down. It says nothing of the joint between
// them.
pub spec fn Curve.has_no_falling_part(self) -> Bool {
  (@toe_end.numerator == 0 or @toe_slope.numerator >= 0)
    and @exponent.numerator > 0
    and @offset.denominator + @offset.numerator >= 0
}

// IEC 61966-2-1, which Display P3 uses too.
pub fn Curve.srgb() -> Curve {
  Curve {
    exponent: Fraction(10, 24),
    offset: Fraction(55, 1000),
    toe_slope: Fraction(1292, 100),
    toe_end: Fraction(31_308, 10_000_000),
  }
}

// The camera curve of ITU-R BT.709 and BT.601, and of BT.2020 at 10 bits. It jumps up where its toe
// ends, and so skips a level at 13 bits or more.
pub fn Curve.bt709() -> Curve {
  Curve {
    exponent: Fraction(45, 100),
    offset: Fraction(99, 1000),
    toe_slope: Fraction(45, 10),
    toe_end: Fraction(18, 1000),
  }
}

// Adobe RGB (1998).
pub fn Curve.adobe_rgb() -> Curve { Curve { exponent: Fraction(256, 563) } }

// ProPhoto, or ROMM RGB.
pub fn Curve.prophoto() -> Curve {
  Curve { exponent: Fraction(10, 18), toe_slope: Fraction(16), toe_end: Fraction(1, 512) }
}

// CIE L*, divided by 100.
pub fn Curve.lightness() -> Curve {
  Curve {
    exponent: Fraction(1, 3),
    offset: Fraction(16, 100),
    toe_slope: Fraction(24_389, 2700),
    toe_end: Fraction(216, 24_389),
  }
}
