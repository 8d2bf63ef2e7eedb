#!/bin/sh
# Checks what a program that imports the package is able to call.
set -eu

# `must not panic` assumes that each `require` is met, so none may be left for an importer to meet.
# Exporting a type also exports its `pub` methods, which is easy to miss.
offered=$(stet doc risingfloor.stet)
if ! echo "$offered" | grep -q 'fn Detector.add'; then
  echo "stet doc didn't list the package's functions"
  exit 1
fi

if echo "$offered" | grep -E '^pub fn [^/]* require '; then
  echo "an importer can call those with arguments that they don't accept"
  exit 1
fi

mkdir -p tmp
trap 'rm -f tmp/misuse.stet' EXIT
cat > tmp/misuse.stet <<'END'
import risingfloor { Pairs }

fn main() {
  Console.print("{Pairs { rising: 5, falling: 0, tied: 0 }.show_climb(1_000_000, :one_in_40)}")
}
END

if ! stet check tmp/misuse.stet 2>&1 | grep -q not-public; then
  echo "an importer can call Pairs.show_climb, which overflows for a million blocks"
  exit 1
fi
