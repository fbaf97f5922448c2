#!/bin/sh
# Tests that a plain cursor's skip reads only the lengths, by giving it a View that has no data.
#
# Such a View breaks the type's claim on purpose. `stet test --coverage` evaluates claims, and so
# refuses it wherever the test is among the package's own. It needs a View's private fields too, so
# this script makes it the cursor's test in a copy of the package.
set -e

folder=$(mktemp -d)
trap 'rm -rf "$folder"' EXIT
cd "$(dirname "$0")/.."
cp -R ./*.stet ./*.tests parts proofs "$folder"
cd "$folder"

cat >> parts/cursor.tests <<'END'

test "skipping finds its place with no data to read" (seed: Int, count: u16, skips: List<u16>) {
  values = plain.sample(seed, count % 2000)
  control = plain.control(values)

  // No caller can make this view. A skip that needed its data would panic, or lose its place.
  var cursor = View { size: values.size, control, first: 0, data: [], data_size: 0 }.cursor()
  for distance in skips + [2000] {
    cursor.skip(distance)
    expect cursor.offset == plain.data(values[..cursor.position]).size
  }

  expect cursor.position == values.size
}
END

stet test groupvarint.stet --thorough --only "no data to read"
