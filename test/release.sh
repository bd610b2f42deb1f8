#!/bin/sh
# Releases and runs programs that import this package. Part of a generic call is only checked for
# its caller's type of label, so the package's own proofs and release don't show that this works.
set -eu

package=$PWD
work=$(mktemp -d)
trap 'rm -rf "$work"' EXIT
cd "$work"
stet new importer tool empty
cd importer
stet add "$package" local/tagging

# Releases the program on standard input, and expects it to print $1.
expect_release() {
  cat > src/main.stet
  stet release --time-limit 120
  printed=$(out/main)
  if [ "$printed" != "$1" ]; then
    printf 'expected:\n%s\nprinted:\n%s\n' "$1" "$printed" >&2
    exit 1
  fi
}

expect_release '[B-0.5]' <<'END'
import local/tagging { Tag }

fn main() {
  tags = [Tag<F64>.marked(:inside, 0.5)]
  Console.print("{tagging.repair(tags, :bio, :keep).tags}")
}
END
