#!/bin/sh
# Keeps tables in each kind of constant, and checks that the program releases, and that every call
# answers as it does for a table that's built at run time. Run it from the package's folder.
. test/user/project.sh

add_every_call ''
expect_release true <<'END'
import paint/brightness { Curve, Fraction, Premultiplied, Table }
import ./every_call { answers }

data Profile { name: Text, prepared: Premultiplied }

// The last buckets of this one are crowded.
const cliff = Curve {
  exponent: Fraction(200),
  offset: Fraction(-1, 2),
  toe_slope: Fraction(1),
  toe_end: Fraction(1, 2),
}

// A table of over 4,096 levels doesn't list its boundaries.
const kinds = [(Curve.srgb(), 255), (Curve.bt709(), 1023), (Curve.srgb(), 8191), (cliff, 250)]

const tables = kinds.map(((curve, max_level)) => Table(curve, max_level))
const prepared = tables.map(table => Premultiplied(table))
const by_depth = Map.of_pairs([(8, Table(Curve.srgb(), 255))])
const optional: Premultiplied? = Premultiplied(tables[0])
const profile = Profile { name: "sRGB", prepared: Premultiplied(Table(Curve.srgb(), 255)) }

fn agree(kept: Premultiplied, kind: Size) -> Bool {
  lights = List.filled_by(1024, i => F32(i * 37 % 1024 - 8) / 1000.0)
  noise = List.filled_by(lights.size, i => u8.wrap(157 * i))
  (curve, max_level) = kinds[kind]
  answers(kept, lights, noise) == answers(Premultiplied(Table(curve, max_level)), lights, noise)
}

fn main() {
  var all_agree = agree(Premultiplied(by_depth[8]), 0) and agree(profile.prepared, 0)
  all_agree = all_agree and optional is some(kept) and agree(kept, 0)
  for kind, table in tables {
    all_agree = all_agree and agree(Premultiplied(table), kind) and agree(prepared[kind], kind)
  }

  Console.print("{all_agree}")
}
END
