# Makes an empty program that has added this package, and goes to its folder. RELEASES.md says why
# the scripts release one.
set -eu

package=$PWD
scratch=$(mktemp -d)
trap 'rm -rf "$scratch"' EXIT
cd "$scratch"
stet new user tool empty >/dev/null
cd user
stet add "$package" paint/brightness >/dev/null

# Releases the program whose main file is on standard input, and checks what it prints, and that it
# kept the package's vector code.
expect_release() {
  cat >src/main.stet
  stet release
  if grep -F '`has_vectors()` false' out/main.report >&2; then exit 1; fi
  printed=$(out/main)
  if [ "$printed" != "$1" ]; then
    echo "expected '$1', but the program printed '$printed'" >&2
    exit 1
  fi
}

# Prints one of this folder's modules, with the name that the program knows the package by.
user_module() {
  sed 's|^import brightness|import paint/brightness|' "$package/test/user/$1"
}

# Copies every_call.stet into the program, below this line, and samples.stet to call it with. It
# fails if that leaves out a call.
add_every_call() {
  { echo "$1"; user_module every_call.stet; } >src/every_call.stet
  user_module samples.stet >src/samples.stet
  sed -En 's/^pub (simd |inline )?fn (Table|Premultiplied)\.(\w+)\(self.*/\2.\3/p' "$package"/*.stet |
    sed 's/^Table/table/; s/^Premultiplied/prepared/' |
    while read -r call; do
      grep -qF "$call(" src/every_call.stet || { echo "every_call.stet lacks $call" >&2; exit 1; }
    done
}
