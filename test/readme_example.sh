#!/bin/sh
# Checks that the example in README.md prints what README.md says that it does.
set -eu

# Prints what's inside README.md's fenced block in the language $1.
block() {
  sed -n "/^\`\`\`$1\$/,/^\`\`\`\$/p" README.md | sed '1d;$d'
}

mkdir -p tmp
trap 'rm -f tmp/readme_example.stet' EXIT

# Inside its own folder, the package is imported without a scope.
block stet | sed 's|local/risingfloor|risingfloor|' > tmp/readme_example.stet
printed=$(stet run tmp/readme_example.stet)
if [ "$printed" != "$(block text)" ]; then
  echo "README.md shows other output than this:"
  echo "$printed"
  exit 1
fi
