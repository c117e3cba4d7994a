#!/usr/bin/env python3
"""Has the built program export made-up days with awkward names, rates and overlaps, and compares
each sequence.xml with the plain version's."""
import csv
import json
import os
import random
import signal
from fractions import Fraction

from driver import export
from sequence_model import as_xml_holds, check_sequence

USUAL_RATES = "25 30000/1001 24000/1001 50 1".split()
OTHER_RATES = "25/2 25000/1001 48000 44100 8000".split()
CHARACTERS = "aë💍 &<>]'\"%#?+~/.\\\t\r\n\x01\x1b\x7f\x85\u2028\ufffe\uffff\U0010feeb"
SLOT = 1800  # Each device starts a clip, and perhaps some sound, in each slot of this many seconds.

# This name isn't UTF-8.
FOLDER = os.fsdecode(b"Zo\xeb & Al")

# Each is what the command line calls the folder, and where the program starts.
SPELLINGS = [
    (FOLDER, "."), (".", FOLDER), (f"../{FOLDER}/", FOLDER), (os.path.abspath(FOLDER), "/"),
    ("link", "."),
]


def odd_name(number):
    return f"={''.join(random.choices(CHARACTERS, k=6))}{number}"


def make_row(device, number, slot, rate):
    start = f"{slot // 2}:{slot % 2 * 30}:00.{random.choice([0, 10, 20, 500]):03}"
    seconds = random.choice([0, 1, random.randrange(SLOT), SLOT + 1])
    frames = max(int(seconds * Fraction(rate)), 1)
    path = random.choice(["", odd_name(number), "/" + odd_name(number)])
    channels = random.choice(["", 1, 3, 16] + ([0, 0] if Fraction(rate) < 8000 else []))
    return [device, odd_name(number), start, frames, rate, path, channels]


def write_day():
    """Returns the moments that the reference caught."""
    rows, moments = [], [{"name": odd_name(slot), "entries": {}} for slot in range(6)]
    devices = [odd_name(number) for number in range(4)]
    for device in devices:
        for slot, moment in enumerate(moments):
            for rate in [random.choice(USUAL_RATES + OTHER_RATES)] + ["8000"] * random.randrange(3):
                rows.append(make_row(device, len(rows), slot, rate))
            if random.random() < 0.4:
                moment["entries"][device] = {"clip": rows[-1][1], "frame": 0}

    random.shuffle(rows)
    first = make_row(random.choice(devices), len(rows), len(moments), random.choice(USUAL_RATES))
    with open(f"{FOLDER}/clips.csv", "w", newline="", encoding="utf-8") as file:
        header = "device clip start frames rate path channels".split()
        csv.writer(file).writerows([header, first] + rows)
    with open(f"{FOLDER}/moments.json", "w") as file:
        json.dump({"reference": devices[0], "moments": moments}, file)
    return [moment for moment in moments if devices[0] in moment["entries"]]


def main():
    signal.alarm(60)
    os.mkdir(FOLDER)
    os.symlink(FOLDER, "link")
    for seed in range(40):
        random.seed(seed)
        timed = write_day()
        export(*SPELLINGS[seed % len(SPELLINGS)])
        names = check_sequence(FOLDER).findall("marker/name")
        marked = {name.text.removesuffix(" [check]") for name in names}
        assert all(as_xml_holds(moment["name"]) in marked for moment in timed), seed


main()
