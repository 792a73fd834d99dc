#!/bin/sh
# Runs the example of a device many times at once. Each run has to see every earlier one's visit.
set -eu

work=$(mktemp -d)
trap 'rm -rf "$work"' EXIT
stet build demo/image_file.stet --dev -o "$work/visit"
cd "$work"

# Starts a run for each of the visits from $1 to $2, all at once.
expect_visits() {
  found=$(for _ in $(seq "$1" "$2"); do ./visit & done | sort -k 4n)
  if [ "$found" != "$(seq -f 'This is visit %g.' "$1" "$2")" ]; then
    printf 'Expected visits %s to %s, but the runs printed:\n%s\n' "$1" "$2" "$found"
    exit 1
  fi
}

expect_visits 1 1
expect_visits 2 21
expect_visits 22 22

rm volume.img
expect_visits 1 20
expect_visits 21 21
