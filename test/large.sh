#!/bin/sh
# Surveys a store of realistic size, with the shapes that could make it slow: one gift that holds
# every object, thousands of links to one image, and folders that all link to each other.
set -eu

objects=${OBJECTS:-100000}
python3 - "$objects" <<'END'
import os, sys

objects = int(sys.argv[1])
with open("catalog.csv", "w") as catalog:
    catalog.write("number,title\n")
    for item in range(1, objects + 1):
        catalog.write(f"1987.12.{item}a-b,Cup and saucer\n")

# Every odd item is photographed, each thousand of them in one picture with a link for each.
for item in range(1, objects + 1, 2):
    folder = f"store/1987/box {item // 2000}"
    path = f"{folder}/012_{item:07}a-z.tif"
    if item % 2000 == 1:
        os.makedirs(folder)
        first = path
        with open(first, "w") as image:
            image.write("pixels")
    else:
        os.link(first, path)

for source in range(20):
    for target in range(20):
        os.makedirs(f"store/maze/room {source}", exist_ok=True)
        os.symlink(f"../room {target}", f"store/maze/room {source}/door {target}")
END

timeout 60 "$PROGRAM" catalog.csv store > out
python3 - "$objects" <<'END'
import sys

objects = int(sys.argv[1])
half = objects // 2
expected = [
    f"Unphotographed: {half:,} of {objects:,} objects, and {objects:,} of {2 * objects:,} parts.",
    f"The store has {half // 1000:,} images under {half:,} names, and 0 other files.",
]
lines = open("out").read().splitlines()
assert lines[-2:] == expected, lines[-2:]
assert [line.split()[0] for line in lines[1 : 1 + 3 * half]] == [
    f"1987.12.{item}{part}" for item in range(2, objects + 1, 2) for part in ("", "a", "b")
]
END

# A survey of the one gift has the same lines, and a survey of another leaves every name out.
echo '1990.1.1,Quilt' >> catalog.csv
timeout 60 "$PROGRAM" --only 1987.12 catalog.csv store > gift
grep -vxF 'Only 1987.12 (0 names left out)' gift | cmp out -
timeout 60 "$PROGRAM" --only 1990 catalog.csv store > year
python3 - "$objects" <<'END'
import sys

lines = open("year").read().splitlines()
assert lines[:2] == ["Unphotographed (1)", "  1990.1.1  Quilt"], lines[:2]
assert lines[-3:-1] == [
    f"Only 1990 ({int(sys.argv[1]) // 2:,} names left out)",
    "Unphotographed: 1 of 1 object, and 0 of 0 parts.",
], lines[-3:]
END
