#!/bin/sh
# Keeps tables in each kind of constant, and checks that the program releases, and that every call
# answers as it does for a table that's built at run time. Run it from the package's folder.
. test/user/project.sh

add_every_call ''
expect_release true <<'END'
import paint/brightness { Curve, Premultiplied, Table }
import ./every_call { answers }
import ./samples { cliff, lights, noise }

data Profile { name: Text, prepared: Premultiplied }

// A table of over 4,096 levels doesn't list its boundaries.
const kinds = [(Curve.srgb(), 255), (Curve.bt709(), 1023), (Curve.srgb(), 8191), (cliff, 250)]

const tables = kinds.map(((curve, max_level)) => Table(curve, max_level))
const prepared = tables.map(table => Premultiplied(table))
const by_depth = Map.of_pairs([(8, Table(Curve.srgb(), 255))])
const optional: Premultiplied? = Premultiplied(tables[0])
const profile = Profile { name: "sRGB", prepared: Premultiplied(Table(Curve.srgb(), 255)) }

fn agree(kept: Premultiplied, kind: Size) -> Bool {
  (curve, max_level) = kinds[kind]
  built = Premultiplied(Table(curve, max_level))
  answers(kept, lights, noise) == answers(built, lights, noise)
}

fn main() {
  var all_agree = agree(Premultiplied(by_depth[8]), 0) and agree(profile.prepared, 0)
  all_agree = all_agree and optional is some(kept) and agree(kept, 0)
  for kind, table in tables {
    all_agree = all_agree and agree(Premultiplied(table), kind) and agree(prepared[kind], kind)
  }

  Console.print("{all_agree}")
}
END
