# Makes an empty program that has added this package, and goes to its folder. A user's release
# proves the package's claims in its own way, so `stet prove` here doesn't show that it will pass.
set -eu

package=$PWD
scratch=$(mktemp -d)
trap 'rm -rf "$scratch"' EXIT
cd "$scratch"
stet new user tool empty >/dev/null
cd user
stet add "$package" paint/brightness >/dev/null

# Releases the program whose main file is on standard input, and checks what it prints.
expect_release() {
  cat >src/main.stet
  stet release
  printed=$(out/main)
  if [ "$printed" != "$1" ]; then
    echo "expected '$1', but the program printed '$printed'" >&2
    exit 1
  fi
}
