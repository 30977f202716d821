#!/bin/sh
# Surveys a large store by twice as many rulings as it has objects: numbers and ignores for single
# names, patterns for single folders, and a pattern for each of many photographers on the whole store.
set -eu

objects=${OBJECTS:-50000}
python3 - "$objects" <<'END'
import os, sys

objects = int(sys.argv[1])
with open("catalog.csv", "w") as catalog, open("rulings.csv", "w") as rulings:
    catalog.write("number\n")
    rulings.write("path,ruling\n")
    for item in range(objects):
        catalog.write(f"1987.12.{item}\n")
        folder = f"box {item // 1000}"
        name, ruling = [
            (f"IMG_{item}.jpg", f"{folder}/IMG_{item}.jpg,1987.12.{item}"),
            (f"1987.12.{item}.jpg", f"{folder}/1987.12.{item}.jpg,ignore"),
            (f"{item}/12_1987.jpg", f"{folder}/{item}/,{{item}}/{{gift}}_{{year}}"),
            (f"by {item} {item}-12-1987 v2.jpg", f".,*by {item} {{item}}-{{gift}}-{{year}}*"),
        ][item % 4]
        rulings.write(f"{ruling}\n.,gone {item}/{{year}}.{{gift}}.{{item}}\n")
        path = f"store/{folder}/{name}"
        os.makedirs(os.path.dirname(path), exist_ok=True)
        if item % 1000 == 0:
            first = path
            with open(first, "w") as image:
                image.write("pixels")
        else:
            os.link(first, path)
END

timeout 60 "$PROGRAM" --rulings rulings.csv catalog.csv store > out
python3 - "$objects" <<'END'
import sys

objects = int(sys.argv[1])
missing, rulings, totals = [section.splitlines() for section in open("out").read().split("\n\n")]
assert missing[1:] == [f"  1987.12.{item}" for item in range(1, objects, 4)]
written = [row.replace(",", ": ") for row in open("rulings.csv").read().splitlines()[1:]]
assert rulings == [f"Rulings ({2 * objects:,})"] + [
    f"  {row} ({'unused' if at % 2 else '1 name'})" for at, row in enumerate(written)
]
assert totals[1] == f"The store has {objects // 1000:,} images under {objects:,} names, and 0 other files."
END
