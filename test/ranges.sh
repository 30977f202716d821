#!/bin/sh
# Surveys an archive of negatives, whose many names each have a range of much of the gift. The time
# mustn't grow with the names times the size of their ranges.
set -eu

python3 - <<'END'
import os, random, string, subprocess, tempfile

# Each name is a path and an image, and the names of one image are links to it.
def survey(numbers, names, rulings=()):
    with tempfile.TemporaryDirectory(dir=".") as top:
        with open(f"{top}/catalog.csv", "w") as catalog:
            catalog.write("number\n" + "".join(f"{number}\n" for number in numbers))
        with open(f"{top}/rulings.csv", "w") as sheet:
            sheet.write("path,ruling\n" + "".join(f"{row}\n" for row in rulings))
        first_paths = {}
        for name, image in names:
            path = f"{top}/store/{name}"
            os.makedirs(os.path.dirname(path), exist_ok=True)
            if image in first_paths:
                os.link(first_paths[image], path)
            else:
                first_paths[image] = path
                with open(path, "w") as file:
                    file.write("pixels")

        command = [os.environ["PROGRAM"], "--views", "--rulings", "rulings.csv", "catalog.csv", "store"]
        report = subprocess.run(command, cwd=top, timeout=20, check=True, stdout=subprocess.PIPE, text=True)

    sections = [section.splitlines() for section in report.stdout.split("\n\n")[:-1]]
    return {lines[0].split(" (")[0]: [" ".join(line.split()) for line in lines[1:]] for lines in sections}

def gift_of(size):
    return [f"1987.12.{item}" for item in range(1, size + 1)]

# These names are ambiguous.
numbers = gift_of(50_000)
for name, readings in [
    ("1987.12.1-50000/scan{item:05}.jpg", "1987.12.1, or 1987.12.1 to 50000 (unless the picture shows only some of them)"),
    ("1987.12.{item}-{scan}.jpg", "1987.12.{item}, or 1987.12.{item} to {scan} (unless the hyphen numbers a view)"),
]:
    fields = [{"item": item, "scan": 100_000 + item} for item in range(1, 50_000)]
    found = survey(numbers, [(name.format(**each), each["item"]) for each in fields])
    assert list(found) == ["Unphotographed", "Names with more than one reading"], list(found)
    assert found["Unphotographed"] == numbers
    assert sorted(found["Names with more than one reading"]) == sorted(
        f"{name}: {readings}".format(**each) for each in fields
    )

# These each credit the whole gift.
numbers = gift_of(14_000)
photographed = [f"{number} 14,000 views" for number in numbers]
assert survey(numbers, [(f"1987.12.1 to 14000 scan {at}.jpg", at) for at in range(14_000)]) == {
    "Photographed": photographed,
}
assert survey(numbers, [(f"box/IMG_{at}.jpg", at) for at in range(14_000)], ["box,1987.12.1 to 14000"]) == {
    "Photographed": photographed,
    "Rulings": ["box: 1987.12.1 to 14000 (14,000 names)"],
}

# Draws large ranges of these numbers, and writes them in each way that makes the survey look into a
# range. Some images have one name, some have a few, and one has thousands.
def check_drawn_ranges(numbers, others, forms):
    ranges, names = [], []
    for at in range(60_000):
        first, last = sorted(random.sample(range(len(numbers)), 2))
        image = random.choice([at, at // 10, 0])
        ranges.append((first, last, image))
        name = random.choice(forms).format(first=numbers[first], last=numbers[last])
        names.append((f"{name} scan {at}.jpg", image))

    found = survey(numbers + others, names)
    assert set(found) <= {"Photographed", "Unphotographed"}, list(found)
    counts = {line.split()[0]: int(line.split()[1].replace(",", "")) for line in found["Photographed"]}
    for at in [0, len(numbers) - 1] + random.sample(range(len(numbers)), 200):
        images = {image for first, last, image in ranges if first <= at <= last}
        assert counts.get(numbers[at], 0) == len(images), numbers[at]

random.seed(1)
numbers = gift_of(60_000)
check_drawn_ranges(numbers, [f"{number}a" for number in numbers], [
    "{first} to {last}",
    "{first} to {last} + {first}",
    "{first} to {last} or {last} + {first} to {last}",
    "{first} to {last}, 0 of 2",
])
check_drawn_ranges(
    [f"1987.12.3{letter * size}" for size in range(3, 100) for letter in string.ascii_lowercase],
    [],
    ["{first} to {last}", "{first} to {last}, 3 of 3"],
)
END
