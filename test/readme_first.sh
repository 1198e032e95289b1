#!/bin/sh
# The README's first commands must lead from a fresh project to the output that it shows.
set -eu
readme=$(pwd)/README.md
folder=$(mktemp -d)
trap 'rm -r "$folder"' EXIT

# Prints that section's block number $2 in the language $1.
block() {
  sed -n '/^## Try it/,/^## /p' "$readme" |
    awk -v fence='```'"$1" -v wanted="$2" '
      $0 == "```" { inside = 0 }
      inside { print }
      $0 == fence && ++seen == wanted { inside = 1 }'
}

export TMPDIR="$folder"
eval "$(block sh 1)" < /dev/null
block stet 1 > src/main.stet
eval "$(block sh 2)" > "$folder/heard"
block text 1 | diff - "$folder/heard"
