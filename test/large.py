#!/usr/bin/env python3
"""Runs the built program on a made-up day that's far larger than a wedding, with some entries
mistyped, and compares its export with the true positions, which are kept as exact fractions."""
import csv
import json
import os
import random
import signal
from fractions import Fraction

from driver import export
from sequence_model import check_sequence

RATES = [Fraction(rate) for rate in "30000/1001 25 24000/1001 48000 50 60000/1001".split()]
CLIPS_EACH = 800
SLOT = 60  # Each device starts a clip in each slot of this many seconds.
MOMENTS = 200
TYPO_EVERY = 7

random.seed(1)


class Device:
    def __init__(self, number):
        self.name = f"Device {number}"
        self.rate = RATES[number]
        self.offset = random.randrange(36_000)
        self.pace = 1 + Fraction(random.randint(-100, 100) if number else 0, 10**6)
        self.frames = int(40 * self.rate)
        self.starts = [
            round(self.reading(slot * SLOT + Fraction(random.randrange(10_000), 1000)), 3)
            for slot in range(CLIPS_EACH)
        ]

    def reading(self, time):
        return self.offset + time * self.pace

    def true_span(self, slot):
        start = (self.starts[slot] - self.offset) / self.pace
        return start, start + self.frames / self.rate / self.pace

    def entry(self, slot):
        frame = (self.reading(slot * SLOT + 20) - self.starts[slot]) * self.rate
        return {"clip": str(slot), "frame": int(frame)}


def write_folder(devices):
    os.mkdir("day")
    with open("day/clips.csv", "w") as file:
        print("device,clip,start,frames,rate", file=file)
        for device in devices:
            for slot, start in enumerate(device.starts):
                clock = f"{start // 3600}:{start // 60 % 60}:{float(start % 60):.3f}"
                print(device.name, slot, clock, device.frames, device.rate, sep=",", file=file)

    moments = []
    for number, slot in enumerate(random.sample(range(CLIPS_EACH), MOMENTS)):
        present = random.sample(devices, 4)
        entries = {device.name: device.entry(slot) for device in present}
        if number % TYPO_EVERY == 0:
            entries[present[0].name]["frame"] += int(random.randint(1, 15) * present[0].rate)
        moments.append({"name": f"Moment {number}", "entries": entries})
    with open("day/moments.json", "w") as file:
        json.dump({"reference": devices[0].name, "moments": moments}, file)


def check_export(devices):
    origin = min(device.true_span(0)[0] for device in devices)
    clips = [(device, slot) for device in devices for slot in range(CLIPS_EACH)]
    with open("day/timeline.csv", newline="") as file:
        rows = list(csv.DictReader(file))

    assert len(rows) == len(clips)
    for row, (device, slot) in zip(rows, clips):
        assert (row["device"], row["clip"]) == (device.name, str(slot)), row
        assert row["status"] == ("reference" if device is devices[0] else "synchronized"), row
        for end, truth in zip(["start", "end"], device.true_span(slot)):
            seconds = Fraction(row[f"{end}_seconds"])
            assert abs(seconds - (truth - origin)) * RATES[0] < Fraction(1, 2), row
            assert abs(int(row[f"{end}_frame"]) - seconds * RATES[0]) <= Fraction(1, 2), row


def main():
    signal.alarm(60)
    devices = [Device(number) for number in range(len(RATES))]
    write_folder(devices)
    screen = export("day")
    assert f"{len(range(0, MOMENTS, TYPO_EVERY))} entries to check" in screen, screen
    check_export(devices)
    check_sequence("day")


main()
