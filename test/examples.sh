#!/bin/sh
# Runs the built program on each example, and checks that every picture is well-formed XML.
set -e

top=$(dirname "$0")/..
for recipe in "$top"/examples/*.cane; do
  name=$(basename "$recipe" .cane)
  "$PROGRAM" "$recipe" "$name" > "$name.txt"
done

grep -q '^No detail gets thinner' blossom.txt
grep -q '^No detail gets thinner' dahlia.txt
test "$(grep -c '^  Step 14 .* wrap .* too thin' kaleidoscope.txt)" -eq 2
test "$(grep -c '^  Step 19 .* rod .* too thin' kaleidoscope.txt)" -eq 2

# README.md shows the bullseye's recipe and its worksheet, just as they are.
python3 - "$top/README.md" "$top/examples/bullseye.cane" bullseye.txt <<'END'
import sys
from pathlib import Path
from textwrap import indent

readme, *shown = (Path(path).read_text(encoding="utf-8") for path in sys.argv[1:])
for text in shown:
    assert "\n\n" + indent(text, "    ") + "\n" in readme, text
END

python3 - */*.svg <<'END'
import sys
from xml.etree import ElementTree

for path in sys.argv[1:]:
    assert ElementTree.parse(path).getroot().tag == "{http://www.w3.org/2000/svg}svg", path
END
