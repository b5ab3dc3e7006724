#!/usr/bin/env python3
"""Reads the built program's charts as a machinist would, and follows them on a model lathe.

The model shares nothing with the program. It tries each mark on several turns of the dial, and
finds distances by moving a drive pitch at a time.
"""
import itertools
import os
import random
import re
import subprocess
from fractions import Fraction

INCH = Fraction("25.4")
KEEP_ENGAGED = "KEEP THE DRIVE ENGAGED"
DRIVES = ["3mm", "4mm", "6mm", "12mm", "4tpi", "6tpi", "8tpi", "0.1in", "1/8in"]
PITCHES = ["0.5mm", "0.7mm", "1mm", "1.25mm", "1.5mm", "1.75mm", "2mm", "3mm", "4mm", "1.27mm",
           "2.25tpi", "6tpi", "8tpi", "10tpi", "11.5tpi", "12tpi", "13tpi", "3/16in", "0.2in"]
GEARS = [1, 14, 15, 16, 18, 20, 21, 24, 30, 32, 35, 40, 48, 60, 127]
MARKS = [1, 2, 3, 4, 5, 6, 7, 8, 12, 20, 60]


def millimeters(pitch):
    number, unit = re.fullmatch(r"([\d./]+)(\w+)", pitch).groups()
    amount = Fraction(number)
    return {"mm": amount, "in": amount * INCH, "tpi": INCH / amount}[unit]


def read_distance(cell):
    """Returns millimeters, having checked that the inches and any rounded figures agree."""
    lengths = set()
    for side in cell.split(" = "):
        number, unit, about = re.fullmatch(r"([\d./ ]+) (mm|in)(?: \(about (.+)\))?", side).groups()
        amount = sum(map(Fraction, number.split()))
        if about:
            assert abs(Fraction(about) - amount) <= Fraction(1, 2000 if unit == "mm" else 20000)
        lengths.add(amount if unit == "mm" else amount * INCH)
    (length,) = lengths
    return length


def read_table(section):
    """Returns the rows. A line with nothing in its second column continues the row above."""
    _, rule, *lines = section.splitlines()
    edges = [dashes.start() for dashes in re.finditer("-+", rule)] + [None]
    rows = []
    for line in lines:
        cells = [line[start:end].strip() for start, end in zip(edges, edges[1:])]
        if cells[1]:
            rows.append(cells)
        else:
            rows[-1] = [f"{above} {cell}".strip() for above, cell in zip(rows[-1], cells)]
    return rows


def check(drive_text, gears, marks, pitch_text, starts):
    arguments = ["--drive", drive_text, "--marks", str(marks), f"{pitch_text}:{starts}"]
    arguments += [f"--gear={teeth}" for teeth in gears]
    print(*arguments)
    sections = subprocess.check_output([os.environ["PROGRAM"], *arguments], text=True).split("\n\n")
    drive, pitch = millimeters(drive_text), millimeters(pitch_text)

    def lands(travel, groove, slide=0):
        return travel % drive == 0 and (travel + slide - groove * pitch) % (starts * pitch) == 0

    def safe_marks(teeth, groove, slide=0):
        return [mark + 1 for mark in range(marks) if all(
            lands((turns + Fraction(mark, marks)) * teeth * drive, groove, slide)
            for turns in range(-2, 4))]

    def read_marks(cell):
        if cell == "any mark":
            return list(range(1, marks + 1))
        return [int(mark) for mark in re.split(",? ", cell)]

    useful = [teeth for teeth in gears if safe_marks(teeth, 0)]
    rows = read_table(sections[2])
    if useful:
        assert [(int(row[1]), read_marks(row[2])) for row in rows] \
            == [(teeth, safe_marks(teeth, 0)) for teeth in useful]
    else:
        assert [row[1:3] for row in rows] == [["-", KEEP_ENGAGED]]

    repeat = next(count for count in itertools.count(1) if lands(count * drive, 0))
    assert read_distance(rows[0][3]) == repeat * drive
    if starts == 1:
        assert len(sections) == 4
        return

    pitch_and_lead = [read_distance(line[7:]) for line in sections[4].splitlines()[1:]]
    assert pitch_and_lead == [pitch, starts * pitch]
    methods = [f"Marks, gear {teeth}" for teeth in useful] or ["No mark works"]
    expected = list(itertools.product(methods + ["By carriage"], range(starts)))
    rows = read_table(sections[5])
    assert len(rows) == len(expected)
    for (method, groove), (title, number, place, slide_text) in zip(expected, rows):
        assert (title, number) == (method if groove == 0 else "", str(groove + 1))
        slide = read_distance(slide_text)
        if method == "No mark works":
            assert place == KEEP_ENGAGED and lands(0, groove, slide)
        elif method == "By carriage":
            travel = read_distance(place)
            assert lands(travel, groove, slide) and travel < repeat * drive
            assert (slide == 0) == any(lands(count * drive, groove) for count in range(repeat))
        else:
            teeth = int(method.split()[-1])
            assert read_marks(place) == safe_marks(teeth, groove, slide)
            assert (slide == 0) == bool(safe_marks(teeth, groove))


choose = random.Random(1)
for _ in range(600):
    check(choose.choice(DRIVES), choose.sample(GEARS, 3), choose.choice(MARKS),
          choose.choice(PITCHES), choose.choice([1, 1, 2, 3, 4, 6]))
