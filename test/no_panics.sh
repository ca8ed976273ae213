#!/bin/sh
# Checks that a module which forbids panics can use a finished table.
. test/user/project.sh

cat >src/strict.stet <<'END'
must not panic

import paint/brightness { Premultiplied, Table }

pub fn level(table: Table, light: F32) -> u16 { table.encode(light) }

pub fn dithered(table: Table, light: F32, noise: u8) -> u16 { table.encode_dithered(light, noise) }

pub fn boundary(table: Table, level: u16) -> F32 { table.darkest(level) }

pub fn row(table: Table, lights: [F32], edit levels: [u16]) {
  if levels.size == lights.size { table.encode_row(lights, edit levels) }
}

pub fn pixels(prepared: Premultiplied, lights: [F32], edit levels: [u16]) {
  if levels.size == lights.size and lights.size % 4 == 0 {
    prepared.encode_row(:rgba, lights, edit levels)
  }
}
END

expect_release '188 [188] 187 true [188, 137, 255, 128]' <<'END'
import paint/brightness { Curve, Premultiplied, Table }
import ./strict

fn main() {
  prepared = Premultiplied(Table(Curve.srgb(), 255))
  srgb = prepared.table
  var row = List.filled(1, u16(0)), pixel = List.filled(4, u16(0))
  strict.row(srgb, [0.5], edit row)
  strict.pixels(prepared, [0.25, 0.125, 0.5, 0.5], edit pixel)
  (level, dithered) = (strict.level(srgb, 0.5), strict.dithered(srgb, 0.5, 132))
  Console.print("{level} {row} {dithered} {strict.boundary(srgb, 188) == 0.499904573} {pixel}")
}
END
