#!/bin/sh
# Checks what a program that imports the package is able to call.
set -eu

mkdir -p tmp
trap 'rm -f tmp/misuse.stet' EXIT
cat > tmp/misuse.stet <<'END'
import risingfloor { Pairs }

fn main() {
  Console.print("{Pairs { rising: 5, falling: 0, tied: 0 }.show_climb(1_000_000, :one_in_40)}")
}
END

if ! stet check tmp/misuse.stet 2>&1 | grep -q not-public; then
  echo "an importer can call Pairs.show_climb, which overflows for a million blocks"
  exit 1
fi
