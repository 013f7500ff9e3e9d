#!/usr/bin/env python3
"""Runs a national register of ten million tags through every command of $PROGRAM, and reads the
files with a second reader that's written from FORMAT.md."""
import bisect
import hashlib
import io
import os
import random
import subprocess
import zlib

COUNT = 10_000_000
MASK = 2**64 - 1
ROW_ENDS = [[f"{3 * i:03},{status}\n" for i in range(100)] for status in ("clear", "held")]


def number(stream):
    value = shift = 0
    while True:
        byte = stream.read(1)[0]
        value |= (byte & 127) << shift
        shift += 7
        if byte < 128:
            return value


def u32(stream):
    return int.from_bytes(stream.read(4), "little")


def offsets(stream):
    found, last = set(), -1
    for _ in range(number(stream)):
        last += 1 + number(stream)
        found.add(last)
    return found


def check_seal(stream):
    expected = zlib.crc32(stream.getvalue()[: stream.tell()])
    assert u32(stream) == expected


def read_listings(stream):
    listings, floor = [], 0
    for _ in range(number(stream)):
        first = floor + number(stream)
        floor = first + number(stream) + 1
        listings.append((first, floor - 1, number(stream), u32(stream)))
    return listings


def checked_part(stream, size, checksum):
    body = io.BytesIO(stream.read(size))
    assert zlib.crc32(body.getvalue()) == checksum
    return body


def read_edition(data, magic):
    stream = io.BytesIO(data)
    assert stream.read(5) == magic
    second_seal = u32(stream)
    check_seal(stream)
    u32(stream)
    listings = read_listings(stream)
    herd_listings = read_listings(stream) if magic == b"TAGF2" else []
    assert stream.tell() == second_seal
    check_seal(stream)

    sections, herds = [], []
    for first, last, size, checksum in listings:
        body = checked_part(stream, size, checksum)
        lists_held = number(body) == 1
        layers = [(number(body), body.read(number(body))) for _ in range(number(body))]
        sections.append((first, last, lists_held, layers, offsets(body), offsets(body)))
        assert not body.read()
    for first, last, size, checksum in herd_listings:
        body = checked_part(stream, size, checksum)
        herds.append((first, last, offsets(body)))
        assert not body.read()
    assert not stream.read()
    return sections, herds


def read_sections(data):
    return read_edition(data, b"TAGF1")[0]


def bit_is_set(bits, offset, depth, probe):
    x = ((offset * 64 + depth) * 64 + probe) * 0x9E3779B97F4A7C15 & MASK
    x = (x ^ x >> 30) * 0xBF58476D1CE4E5B9 & MASK
    x = (x ^ x >> 27) * 0x94D049BB133111EB & MASK
    position = (x ^ x >> 31) % (8 * len(bits))
    return bits[position // 8] >> position % 8 & 1


def is_held(section, tag):
    first, last, lists_held, layers, final_list, flipped = section
    assert first <= tag <= last
    offset = tag - first
    for depth, (probes, bits) in enumerate(layers):
        if not all(bit_is_set(bits, offset, depth, probe) for probe in range(probes)):
            matched = depth
            break
    else:
        matched = len(layers) + (offset in final_list)
    return ((matched % 2 == 1) == lists_held) != (offset in flipped)


def tag_of(animal):
    """Herds have a hundred animals each."""
    return 826 * 10**12 + animal // 100 * 100_000 + animal % 100 * 3


def write_register(count, held):
    with open("register.csv", "w") as out:
        out.write("tag,status\n")
        for first in reversed(range(0, count, 100)):
            herd = str(tag_of(first))[:-3]
            rows = [ROW_ENDS[first + i in held][i] for i in range(100)]
            out.write(herd + herd.join(rows))


def run(command, exit_code=0, stdin=""):
    done = subprocess.run(
        [os.environ["PROGRAM"], *command.split()], input=stdin, capture_output=True, text=True
    )
    assert done.returncode == exit_code, (command, done.returncode, done.stderr)
    return done.stdout


def contents(path):
    with open(path, "rb") as file:
        return file.read()


def compare_readers(animals, held):
    expected = "".join(f"{tag_of(a)} {'held' if a in held else 'clear'}\n" for a in animals)
    assert run("lookup holds", 1, "".join(f"{tag_of(a)}\n" for a in animals)) == expected
    sections = read_sections(contents("holds"))
    lasts = [section[1] for section in sections]
    for animal in animals:
        tag = tag_of(animal)
        assert is_held(sections[bisect.bisect_left(lasts, tag)], tag) == (animal in held), tag


def write_herds(herds):
    with open("herds.csv", "w") as out:
        out.write("herd\n" + "".join(f"{str(tag_of(100 * herd))[:10]}\n" for herd in herds))


def expect_herds_held(herds, held):
    """Looks up each of their animals, and a calf whose tag comes just after it."""
    animals = [100 * herd + i for herd in herds for i in range(100)]
    scans = "".join(f"{tag_of(a)}\n{tag_of(a) + 1}\n" for a in animals)
    assert run("lookup holds", 1, scans) == "".join(
        f"{tag_of(a)} {'held' if a in held else 'clear'}\n{tag_of(a) + 1} held\n" for a in animals
    )


rng = random.Random(1)
held = set(rng.sample(range(COUNT), COUNT // 100))
write_register(COUNT, held)
run(f"build register.csv -o holds --rows {COUNT}")
base = contents("holds")
assert len(base) < 185_000, len(base)
firsts = [section[0] for section in read_sections(base)]
assert firsts == [tag_of(animal) for animal in range(0, COUNT, 65_536)]
compare_readers(list(held) + rng.sample(range(COUNT), 50_000), held)

# The next day brings scattered changes, a regional standstill and some new herds.
changed = rng.sample(range(COUNT), 5_000)
standstill = range(2_000_000, 2_500_000)
held = held.symmetric_difference(changed).union(standstill)
write_register(COUNT + 1_000, held)
run(f"diff holds register.csv -o update --rows {COUNT + 1_000}")
run("apply holds update")
update = contents("update")
# The scattered changes take 17 KB, and the two sections at the standstill's edges about 27 KB.
assert len(update) < 45_000, len(update)
assert update[9:41] == hashlib.sha256(base).digest()
assert update[45:77] == hashlib.sha256(contents("holds")).digest()
assert run("check holds register.csv").startswith("passed: 10,001,000 tags")
assert run(f"check holds register.csv --rows {COUNT + 1_001}", 2) == ""
assert "plain list" in run("info holds")
compare_readers(changed + list(standstill[::50]) + list(range(COUNT, COUNT + 1_000)), held)

# Then 348 herds are held, which leaves the sections as they were.
unheld = contents("holds")
herds = sorted(rng.sample(range(COUNT // 100), 348))
write_herds(herds)
run("diff holds register.csv -o update --herds herds.csv --herd-rows 348")
run("apply holds update")
expect_herds_held(herds, held)
assert len(contents("holds")) < len(unheld) + 40_000, len(contents("holds"))
sections, records = read_edition(contents("holds"), b"TAGF2")
assert sections == read_sections(unheld)
assert records == [
    (tag_of(first), tag_of(first) + 99_999, {3 * i for i in range(100) if first + i not in held})
    for first in (100 * herd for herd in herds)
]

# With every herd in the country held, lifting one hold still takes a small update.
write_herds(range(COUNT // 100 + 10))
run("build register.csv -o holds --herds herds.csv")
write_herds(range(COUNT // 100 + 9))
run("diff holds register.csv -o update --herds herds.csv")
assert len(contents("update")) < 300, len(contents("update"))
run("apply holds update")
checked = run("check holds register.csv --herds herds.csv")
assert checked.endswith("100,009 herds checked, 0 wrong\n")
expect_herds_held(herds, held)

# With its second half lost, that edition answers from a spare just as it did.
whole = contents("holds")
with open("cut", "wb") as out:
    out.write(whole[: len(whole) // 2])
scans = "".join(f"{tag_of(a) + a % 2}\n" for a in rng.sample(range(COUNT), 50_000))
assert run("lookup cut", 1, scans).count("damaged") > 20_000
assert run("lookup --spare holds cut", 1, scans) == run("lookup holds", 1, scans)
run("build register.csv -o holds", 2)
assert contents("holds") == whole
