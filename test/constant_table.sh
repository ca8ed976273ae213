#!/bin/sh
# Checks that a program can keep a table in a constant.
. test/user/project.sh

expect_release 188 <<'END'
import paint/brightness { Curve, Table }

const srgb = Table(Curve.srgb(), 255)

fn main() { Console.print("{srgb.encode(0.5)}") }
END

expect_release 48192 <<'END'
import paint/brightness { Curve, Table }

const srgb = Table(Curve.srgb(), 65_535)

fn main() { Console.print("{srgb.encode(0.5)}") }
END
