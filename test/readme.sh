#!/bin/sh
# Follows README.md's example as a new user would, and checks that it prints what's shown there.
set -e

readme=$PWD/README.md
folder=$(mktemp -d)
trap 'rm -rf "$folder"' EXIT

# Prints README.md's nth block of code in a language.
block() {
  awk -v fence="\`\`\`$1" -v n="$2" '
    $0 == "```" { is_inside = 0 }
    is_inside { print }
    $0 == fence && ++count == n { is_inside = 1 }
  ' "$readme"
}

# The package is added from a copy, since other scripts are busy in tmp/ meanwhile.
mkdir "$folder/splice"
cp -R package.stet splice.stet src "$folder/splice"
cd "$folder"

eval "$(block sh 1 | sed 's|PATH/TO/THIS/FOLDER|../splice|')"
block stet 1 > src/main.stet
eval "$(block sh 2)" > "$folder/printed"

# `stet needs` reports its change to package.stet first.
block text 1 > "$folder/expected"
grep -v '^package.stet:' "$folder/printed" | diff "$folder/expected" -
