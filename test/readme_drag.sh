#!/bin/sh
# The README's drag and click must build, and print what the README says that it does.
set -eu
mkdir -p tmp
folder=$(mktemp -d tmp/readme_drag_XXXXXX)
trap 'rm -r "$folder"' EXIT

# Prints that section's block in the language $1.
block() {
  sed -n '/^## Presses, drags and clicks/,/^## /p' README.md | sed -n '/^```'"$1"'$/,/^```$/p' | grep -v '^```'
}

block stet | sed 's|local/eventtree|eventtree|' > "$folder/main.stet"
block text > "$folder/expected"
stet build "$folder/main.stet" --dev -o "$folder/main"
"$folder/main" > "$folder/heard"
diff "$folder/expected" "$folder/heard"
