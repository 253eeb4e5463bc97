#!/usr/bin/env python3
"""Recovers a full 1,000-foot reel of 120,000 rows, and checks it against the tape that was punched."""
import binascii
import collections
import csv
import os
import random
import subprocess

rng = random.Random(1)


def punch_block():
    data = rng.randbytes(126)
    return data + binascii.crc_hqx(data, 0).to_bytes(2, "big")


def misread(tape, hole_3_misses):
    read = bytearray()
    for byte in tape:
        if rng.random() < 0.0005:
            continue
        seen = byte ^ (1 << rng.randrange(8)) if rng.random() < 0.002 else byte
        read.append(seen & ~0x04 if rng.random() < hole_3_misses else seen)
        if rng.random() < 0.0005:
            read.append(byte)
    return bytes(read)


blocks = [punch_block() for _ in range(940)]
tape = b"".join(blocks)
files = {
    "first": misread(bytes(300) + tape + bytes(50), 0.03)[::-1],
    "second": misread(bytes(40) + tape + bytes(400), 0),
    "description": b"size 128\nchecksum crc16-xmodem\nleader 00\n",
}
for name, contents in files.items():
    with open(name, "wb") as file:
        file.write(contents)

command = [os.environ["PROGRAM"], *files, "--out", "out", "--record", "record"]
run = subprocess.run(command + ["--data", "data"], capture_output=True, text=True)
assert "Direction: the first reading is reversed\n" in run.stdout, run.stdout[:500] + run.stderr
assert "Unreliable holes: hole 3 (" in run.stdout, run.stdout[:500]

with open("record") as file:
    rows = list(csv.DictReader(file))
with open("out", "rb") as file:
    assert file.read() == bytes(int(row["byte"], 16) for row in rows if row["byte"])

found, statuses = collections.defaultdict(bytearray), {}
for row in rows:
    for name in ("first", "second"):
        if row[f"{name}_offset"]:
            assert files[name][int(row[f"{name}_offset"])] == int(row[f"{name}_byte"], 16), row
    if row["first_byte"] == row["second_byte"]:
        assert row["byte"] == row["first_byte"], row
    if row["block"] and row["byte"]:
        found[int(row["block"])].append(int(row["byte"], 16))
        statuses[int(row["block"])] = row["status"]

resolved = [number for number, status in statuses.items() if not status.startswith("unresolved")]
assert len(statuses) == 940 and len(resolved) >= 930, collections.Counter(statuses.values())
assert all(found[number] == blocks[number - 1] for number in resolved)
assert run.returncode == (0 if len(resolved) == 940 else 1)

data = b"".join(block[:-2] for block in found.values())
with open("data", "rb") as file:
    assert file.read() == data
ending = f", {940 - len(resolved)} unresolved" if len(resolved) < 940 else ""
assert run.stdout.splitlines()[-1] == f"Data: {len(data):,} bytes from 940 blocks{ending}"

# With every row of those blocks checked as it was written, none needs a second alternative.
answered = [row for row in rows if row["block"] and int(row["block"]) in resolved]
with open("eye", "w") as file:
    for row in answered:
        name = "first" if row["first_offset"] else "second"
        print(name, row[f"{name}_offset"], row["byte"][2:] or "none", file=file)

options = ["--checked", "eye", "--worklist", "--max-alternatives", "1"]
run = subprocess.run(command + options, capture_output=True, text=True)
assert f"Checked by eye: {len(answered):,} rows\n" in run.stdout, run.stdout[:500] + run.stderr
with open("record") as file:
    checked = [row for row in csv.DictReader(file) if row["source"] == "checked"]
columns = ("byte", "block", "status", "first_offset", "second_offset")
assert len(checked) == len(answered)
for before, after in zip(answered, checked):
    assert all(before[column] == after[column] for column in columns), (before, after)
