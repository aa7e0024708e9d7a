#!/bin/sh
# Runs the built program on each example, and checks that every picture is well-formed XML.
set -e

for recipe in "$(dirname "$0")"/../examples/*.cane; do
  name=$(basename "$recipe" .cane)
  "$PROGRAM" "$recipe" "$name" > "$name.txt"
done

grep -q '^No detail gets thinner' blossom.txt
grep -q '^No detail gets thinner' dahlia.txt
test "$(grep -c '^  Step 14 .* wrap .* too thin' kaleidoscope.txt)" -eq 2
test "$(grep -c '^  Step 19 .* rod .* too thin' kaleidoscope.txt)" -eq 2

python3 - */*.svg <<'END'
import sys
from xml.etree import ElementTree

for path in sys.argv[1:]:
    assert ElementTree.parse(path).getroot().tag == "{http://www.w3.org/2000/svg}svg", path
END
