#!/bin/sh
# Makes every call from a module that forbids panics, and checks that the program releases with the
# answers that it has without that line, and that a library does too. Run it from the package's
# folder.
. test/user/project.sh

cat >"$scratch/built.stet" <<'END'
import paint/brightness { Curve, Premultiplied, Table }
import ./every_call { answers }
import ./samples { lights, noise }

fn main() {
  for max_level in [255, 8191] {
    Console.print("{answers(Premultiplied(Table(Curve.srgb(), max_level)), lights, noise)}")
  }
}
END

add_every_call ''
cp "$scratch/built.stet" src/main.stet
expected=$(stet run)

add_every_call 'must not panic'
expect_release "$expected" <"$scratch/built.stet"

# The same, with the tables in constants.
expect_release "$expected" <<'END'
import paint/brightness { Curve, Premultiplied, Table }
import ./every_call { answers }
import ./samples { lights, noise }

const tables = [255, 8191].map(max_level => Premultiplied(Table(Curve.srgb(), max_level)))

fn main() {
  for prepared in tables { Console.print("{answers(prepared, lights, noise)}") }
}
END

# A library's guards are proved for any caller, so that's a different proof.
cd "$scratch"
stet new library package empty >/dev/null
cd library
stet add "$package" paint/brightness >/dev/null
{ echo 'pub module'; cat ../user/src/every_call.stet; } >library.stet
stet release
