"""A plain version of the sequence's rules, which works from clips.csv and timeline.csv. It reads
sequence.xml with Python's XML reader."""
import csv
import os
import re
from fractions import Fraction
from urllib.parse import quote
from xml.etree import ElementTree


def as_xml_holds(name):
    return re.sub("[\x00-\x08\x0b\x0c\x0e-\x1f\ufffe\uffff]", "\ufffd", name)


def timebase(rate):
    nominal = rate * Fraction(1001, 1000)
    if rate < 8000 and rate.denominator == 1:
        return [rate, "FALSE"]
    if rate < 8000 and (nominal % 24 == 0 or nominal % 30 == 0):
        return [nominal, "TRUE"]


def expect_texts(element, tags, values):
    found = [element.findtext(tag) for tag in tags.split()]
    assert found == [None if value is None else str(value) for value in values], (found, values)


class Clip:
    def __init__(self, listed, exported, folder, sequence_rate):
        frames, rate = int(listed["frames"]), Fraction(listed["rate"])
        self.device, self.name = listed["device"], as_xml_holds(listed["clip"])
        self.is_video = rate < 8000
        self.channels = int(listed.get("channels") or 2)
        path = listed.get("path") or f"{folder}/{listed['device']}/{listed['clip']}"
        self.address = "file://" + quote(os.fsencode(os.path.join(folder, path)))
        self.length = int(frames / rate * sequence_rate)
        own = timebase(rate)
        self.file_timing = own + [frames] if own else timebase(sequence_rate) + [self.length]

        status = exported["status"]
        self.title = self.name + ("" if status in ["reference", "synchronized"] else f" [{status}]")
        self.is_placed = status != "unsynchronized" and self.length > 0
        if self.is_placed:
            self.start = int(exported["start_frame"])
            self.end = self.start + self.length
            late = self.end - int(exported["end_frame"])
            if abs(late) > 1:
                self.title += f" [ends {abs(late)} frames {'late' if late > 0 else 'early'}]"

    def overlaps(self, other):
        return self.start < other.end and other.start < self.end

    def check(self, elements):
        """Takes the clip's items, or its entry in the bin, in the file's order."""
        file = elements[0].find("file")
        expect_texts(file, "name pathurl", [self.name, self.address])
        expect_texts(file, "rate/timebase rate/ntsc duration", self.file_timing)
        expect_texts(file, "media/audio/channelcount", [self.channels or None])
        assert (file.find("media/video") is not None) == self.is_video
        linked = [element.get("id") for element in elements] if len(elements) > 1 else []
        for element in elements:
            expect_texts(element, "name", [self.title])
            assert [link.text for link in element.findall("link/linkclipref")] == linked
            assert element.find("file").get("id") == file.get("id")
            assert element is elements[0] or len(element.find("file")) == 0


def lanes_of(clips):
    lanes = []
    for clip in sorted(clips, key=lambda clip: clip.start):
        free = [lane for lane in lanes if not any(clip.overlaps(other) for other in lane)]
        if free:
            free[0].append(clip)
        else:
            lanes.append([clip])
    return lanes


def tracks_of(clips):
    """Returns each track's kind, channel and clips."""
    video, audio = [], []
    for device in dict.fromkeys(clip.device for clip in clips):
        for lane in lanes_of(clip for clip in clips if clip.device == device and clip.is_placed):
            if any(clip.is_video for clip in lane):
                video.append(("video", None, [clip for clip in lane if clip.is_video]))
            for number in range(1, max(clip.channels for clip in lane) + 1):
                audio.append(("audio", number, [clip for clip in lane if clip.channels >= number]))
    return video + audio


def read_rows(path):
    with open(path, newline="", encoding="utf-8") as file:
        return list(csv.DictReader(file))


def check_sequence(folder):
    """Checks all but the markers, and returns the <sequence>."""
    folder = os.path.realpath(folder)
    listed, exported = read_rows(f"{folder}/clips.csv"), read_rows(f"{folder}/timeline.csv")
    rate = next(Fraction(row["rate"]) for row in listed if Fraction(row["rate"]) < 8000)
    clips = [Clip(*rows, folder, rate) for rows in zip(listed, exported, strict=True)]
    root = ElementTree.parse(f"{folder}/sequence.xml").getroot()
    sequence = root.find("project/children/sequence")
    duration = max((clip.end for clip in clips if clip.is_placed), default=0)
    expect_texts(sequence, "rate/timebase rate/ntsc duration", timebase(rate) + [duration])

    elements = {clip: [] for clip in clips}
    tracks = [(part.tag, track) for part in sequence.find("media") for track in part.iter("track")]
    for (tag, track), (kind, channel, held) in zip(tracks, tracks_of(clips), strict=True):
        assert tag == kind
        for item, clip in zip(track, held, strict=True):
            expect_texts(item, "start end in out", [clip.start, clip.end, 0, clip.length])
            expect_texts(item, "rate/timebase rate/ntsc duration", timebase(rate) + [clip.length])
            expect_texts(item, "sourcetrack/trackindex", [channel])
            elements[clip].append(item)

    unplaced = [clip for clip in clips if not clip.is_placed]
    for entry, clip in zip(root.findall(".//bin/children/clip"), unplaced, strict=True):
        expect_texts(entry, "rate/timebase rate/ntsc duration", clip.file_timing)
        elements[clip].append(entry)

    for clip in clips:
        clip.check(elements[clip])
    ids = [element.get("id") for element in root.findall(".//*[@id]") if len(element) > 0]
    assert len(ids) == len(set(ids))
    return sequence
