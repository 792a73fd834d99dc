#!/bin/sh
# Checks that README.md's example is demo/glossary.stet, and that it prints what README.md shows.
set -eu

# Prints README.md's block of code in the language $1.
block() { sed -n "/^\`\`\`$1\$/,/^\`\`\`\$/p" README.md | sed '1d;$d'; }

block stet | diff demo/glossary.stet -
output=$(stet run demo/glossary.stet)
if [ "$output" != "$(block text)" ]; then
  printf 'The example printed:\n%s\n' "$output"
  exit 1
fi
