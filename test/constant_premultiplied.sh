#!/bin/sh
# Checks that a program can keep a prepared table in a constant.
. test/user/project.sh

expect_release '[188, 137, 255, 128]' <<'END'
import paint/brightness { Curve, Premultiplied, Table }

const srgb = Premultiplied(Table(Curve.srgb(), 255))

fn main() {
  var pixel = List.filled(4, u8(0))
  srgb.encode_bytes(:rgba, [0.25, 0.125, 0.5, 0.5], edit pixel)
  Console.print("{pixel.map(level => Int(level))}")
}
END
