#!/usr/bin/env python3
"""Reads the built program's charts as a machinist would, and follows them on a model lathe.

The model tries each mark on several turns of the dial, and finds distances by moving a drive pitch
at a time. It repeats the program's rules and wording on purpose, and has to share nothing with it.
"""
import collections
import dataclasses
import itertools
import math
import os
import random
import re
import subprocess
import unicodedata
from fractions import Fraction

INCH = Fraction("25.4")
KEEP_ENGAGED = "KEEP THE DRIVE ENGAGED"
TOO_FAR_DIRECTIONS = "TOO FAR: The carriage has no room for this move. Don't use it.\n"
TOP_SLIDE_DIRECTIONS = (
    "TOP SLIDE: Set it parallel to the bed, and zero it on groove 1. Advance it\n"
    "  the way that the carriage goes when moving it brings up the marks in order.\n")
DRIVES = ["3mm", "4mm", "6mm", "12mm", "4tpi", "6tpi", "8tpi", "0.1in", "1/8in"]
PITCHES = ["0.5mm", "0.7mm", "1mm", "1.25mm", "1.5mm", "1.75mm", "2mm", "3mm", "4mm", "1.27mm",
           "2.25tpi", "6tpi", "8tpi", "10tpi", "11.5tpi", "12tpi", "13tpi", "3/16in", "0.2in"]
GEARS = [1, 14, 15, 16, 18, 20, 21, 24, 30, 32, 35, 40, 48, 60, 127]
MARKS = [1, 2, 3, 4, 5, 6, 7, 8, 12, 20, 60]
LENGTHS = ["0.5mm", "6mm", "12mm", "1/2in", "25.4mm", "1in", "31mm", "42mm", "2in", "300mm"]
STARTS = [1, 1, 2, 3, 4, 6]
# The numbers are here so that a mark's name may be another mark's position.
NAMES = [*map(str, range(61)), *"ABCDEFいろはにほへと甲乙丙丁",
         "1½", "2.5", "long line", "赤 1", "any"]

# The parts of what's printed. A blank line comes between one block of lines and the next.
LINES = r"(?:.+\n)+"
OPENING = (rf"(?P<opening>CATCH THE SAME THREAD AGAIN\n\n(?P<heading>{LINES})\n"
           rf"(?:(?P<counting>MARK NUMBERS: {LINES})\n)?)")
CHART = (rf"{OPENING}(?P<table>{LINES})\n(?P<directions>{LINES})"
         rf"(?:\n(?P<grooves>(?:GROOVES OF {LINES}\n{LINES}\n)+)GROOVES: {LINES})?"
         r"(?:\n(?P<plan>JOB PLAN: (?s:.+)))?")
SHEET = (rf"{OPENING}(?:(?P<leads>(?:LEAD OF .+\n)+)\n)?"
         rf"(?:(?P<directions>(?:TOO FAR|TOP SLIDE): {LINES})\n)?(?P<plan>JOB PLAN: (?s:.+))")
PLAN = rf"(?P<title>.+)\n\n(?P<steps>(?:STEP {LINES}\n{LINES}\n)+)(?P<ending>{LINES})"
STEP_LINES = (r"STEP (?P<title>.+)\nPass length   (?P<pass_length>.+)\nGear          (?P<gear>.+)\n"
              r"Longest wait  (?P<wait>.+)\nMove back     (?P<move>\S.*?)(?: (?P<flag>TOO FAR))?\n")
STEP_TITLES = ["Groove", "Safe marks", "Top slide"]

# How often each case has come up, so that the random lathes can't miss one unnoticed.
seen = collections.Counter()


def expect_seen(times, cases):
    rare = {case: seen[case] for case in cases if seen[case] < times}
    assert not rare, f"these came up fewer than {times} times: {rare}"


def with_or_without(is_there):
    return "with" if is_there else "without"


def run(arguments):
    print(ascii(arguments))
    return subprocess.check_output([os.environ["PROGRAM"], *arguments], encoding="utf-8")


def read_parts(pattern, text):
    """Returns the text's parts by name. One that was left out is empty."""
    parts = re.fullmatch(pattern, text)
    assert parts, f"this isn't laid out as expected:\n{text}"
    return parts.groupdict("")


def headed_tables(text):
    """Returns each table with the lines that head it."""
    return re.findall(rf"({LINES})\n({LINES})\n", text)


def millimeters(pitch):
    number, unit = re.fullmatch(r"([\d./]+)(\w+)", pitch).groups()
    amount = Fraction(number)
    return {"mm": amount, "in": amount * INCH, "tpi": INCH / amount}[unit]


def read_distance(cell, is_metric):
    """Returns millimeters, having checked that the inches and any rounded figures agree."""
    lengths, units = set(), []
    for side in " ".join(cell).split(" = "):
        number, unit, about = re.fullmatch(r"([\d./ ]+) (mm|in)(?: \(about (.+)\))?", side).groups()
        amount = sum(map(Fraction, number.split()))
        decimal_ends = (amount * 10**60).denominator == 1
        assert bool(about) == ("/" in number) == (not decimal_ends)
        if about:
            assert abs(Fraction(about) - amount) <= Fraction(1, 2000 if unit == "mm" else 20000)
        lengths.add(amount if unit == "mm" else amount * INCH)
        units.append(unit)
    (length,) = lengths
    assert units == (["mm"] if is_metric or length == 0 else ["mm", "in"])
    return length


def columns(line):
    """Returns what's in each column of the paper. A Japanese character takes two."""
    return [part for c in line
            for part in ([c, ""] if unicodedata.east_asian_width(c) in "WF" else [c])]


def read_table(section, titles):
    """Returns rows of cells of lines. A line with no second column continues the row above."""
    header, rule, *lines = section.splitlines()
    assert re.split("  +", header) == titles
    edges = [dashes.start() for dashes in re.finditer("-+", rule)] + [None]
    rows = []
    for line in map(columns, lines):
        texts = ["".join(line[start:end]).rstrip() for start, end in zip(edges, edges[1:])]
        if texts[1]:
            rows.append([[] for _ in titles])
        for cell, text in zip(rows[-1], texts):
            if text:
                cell.append(text)
    return rows


def split_at_titles(rows):
    """Returns each title in the first column, with the rest of the rows that it stands for."""
    groups = []
    for title, *rest in rows:
        if title:
            groups.append((*title, []))
        groups[-1][1].append(rest)
    return groups


def title_of(pitch):
    number, unit = re.fullmatch(r"([\d./]+)(\w+)", pitch).groups()
    return f"{float(Fraction(number)):g} {unit}"


@dataclasses.dataclass
class Lathe:
    """The model lathe, as it's typed."""

    drive: str
    typed_gears: list
    marks: int
    given_names: list = None
    travel: str = None
    rpm: int = None

    def gears(self):
        return list(dict.fromkeys(self.typed_gears))

    def names(self):
        return self.given_names or [str(mark + 1) for mark in range(self.marks)]

    def arguments(self):
        arguments = ["--drive", self.drive, "--marks", str(self.marks)]
        arguments += [f"--gear={teeth}" for teeth in self.typed_gears]
        arguments += ["--names", ",".join(self.given_names)] if self.given_names else []
        arguments += ["--travel", self.travel] if self.travel else []
        arguments += ["--rpm", str(self.rpm)] if self.rpm else []
        return arguments


class Cut:
    """One thread on the model lathe. If it has a pass length, it's a step of the job."""

    def __init__(self, lathe, pitch, starts, pass_length=None):
        self.argument = f"{pitch}:{starts}" + (f"@{pass_length}" if pass_length else "")
        self.drive, self.pitch = millimeters(lathe.drive), millimeters(pitch)
        self.names, self.starts, self.lead = lathe.names(), starts, starts * self.pitch
        self.travel = millimeters(lathe.travel) if lathe.travel else math.inf
        self.pass_length = pass_length
        self.is_metric = lathe.drive.endswith("mm") and pitch.endswith("mm")
        self.title = title_of(pitch) + (f", {starts} starts" if starts > 1 else "")
        self.useful_gears = [teeth for teeth in lathe.gears() if self.safe_marks(teeth, 0)]

        # Move a drive pitch at a time until the tool is back, noting each place in the lead.
        self.first_visits, self.repeat = {}, 0
        while (place := self.repeat % self.lead) not in self.first_visits:
            self.first_visits[place] = self.repeat
            self.repeat += self.drive

    def lands(self, shift, groove, slide=0):
        """Says if the half nuts close this far along the drive screw, and in the groove."""
        return shift % self.drive == 0 and (shift + slide - groove * self.pitch) % self.lead == 0

    def safe_marks(self, teeth, groove, slide=0):
        spacing = teeth * self.drive / len(self.names)
        return [name for mark, name in enumerate(self.names) if all(
            self.lands((turns * len(self.names) + mark) * spacing, groove, slide)
            for turns in range(-2, 4))]

    def shortest_move(self, groove, slide):
        return self.first_visits.get((groove * self.pitch - slide) % self.lead)

    def least_slide(self, works):
        return next(count * self.pitch for count in range(self.starts) if works(count * self.pitch))

    def distance(self, cell):
        return read_distance(cell, self.is_metric)

    def move(self, cell):
        """Returns a carriage move's distance, having checked its warning against the travel."""
        is_flagged = cell[-1] == "TOO FAR"
        length = self.distance(cell[:-1] if is_flagged else cell)
        assert is_flagged == (length > self.travel)
        if length >= self.travel:
            seen["a move that's too far" if is_flagged else "a move that just fits"] += 1
        return length

    def longest_wait(self, teeth):
        """Watches two turns of the dial, and counts the spindle's between its safe marks."""
        safe = self.safe_marks(teeth, 0)
        turns = [mark * teeth * self.drive / len(self.names) / self.lead
                 for mark, name in enumerate(self.names * 2) if name in safe]
        return max(later - earlier for earlier, later in zip(turns, turns[1:]))

    def candidates(self):
        """Returns each candidate's longest wait, by its teeth."""
        slid = {teeth: sum(not self.safe_marks(teeth, groove) for groove in range(self.starts))
                for teeth in self.useful_gears}
        seen["a gear that leaves more to the top slide"] += len(set(slid.values())) > 1
        return {teeth: self.longest_wait(teeth) for teeth in slid
                if slid[teeth] == min(slid.values())}

    def check_marks(self, cell, safe):
        if safe == self.names and len(safe) > 1:
            assert cell == ["any mark"]
            seen["any mark"] += 1
        else:
            assert [name for line in cell for name in line.split(", ")] == safe
            seen["marks on several lines" if len(cell) > 1 else "marks on one line"] += 1

    def check_same_groove(self, title, rows):
        assert title == self.title
        if self.useful_gears:
            assert [row[0] for row in rows] == [[str(teeth)] for teeth in self.useful_gears]
            for teeth, row in zip(self.useful_gears, rows):
                self.check_marks(row[1], self.safe_marks(teeth, 0))
        else:
            assert [row[:2] for row in rows] == [[["-"], [KEEP_ENGAGED]]]
        assert self.move(rows[0][2]) == self.repeat
        assert not any(row[2] for row in rows[1:])

    def check_grooves(self, heading, table):
        pattern = "GROOVES OF (.*)\nPitch  (.*)\nLead   (.*)\n"
        title, pitch, lead = re.fullmatch(pattern, heading).groups()
        assert title == self.title
        assert self.distance([pitch]) == self.pitch
        assert self.distance([lead]) == self.lead

        titles = ["Method", "Groove", "Safe marks or distance", "Top slide"]
        methods = split_at_titles(read_table(table, titles))
        by_dial = [f"Marks, gear {teeth}" for teeth in self.useful_gears] or ["No mark works"]
        assert [method for method, _ in methods] == by_dial + ["By carriage"]
        for method, rows in methods:
            assert [row[0] for row in rows] == [[str(groove + 1)] for groove in range(self.starts)]
            for groove, (_, place, slide) in enumerate(rows):
                self.check_groove(method, groove, place, self.distance(slide))

    def check_groove(self, method, groove, place, slide):
        if method == "No mark works":
            assert place == [KEEP_ENGAGED]
            assert slide == self.least_slide(lambda by: self.lands(0, groove, by))
        elif method == "By carriage":
            assert slide == self.least_slide(lambda by: self.shortest_move(groove, by) is not None)
            assert self.move(place) == self.shortest_move(groove, slide)
            assert self.lands(self.move(place), groove, slide)
        else:
            teeth = int(method.split()[-1])
            assert slide == self.least_slide(lambda by: self.safe_marks(teeth, groove, by))
            self.check_marks(place, self.safe_marks(teeth, groove, slide))
        seen[f"{method.split(',')[0]} {with_or_without(slide)} the top slide"] += 1

    def check_step(self, lines, table, teeth, rpm):
        wait = "-"
        if teeth:
            turns = self.longest_wait(teeth)
            wait = counted(turns, "spindle turn")
            wait += f" (about {math.ceil(turns * 60 / rpm)} s)" if rpm else ""
        assert lines["pass_length"] == title_of(self.pass_length)
        assert lines["wait"] == wait

        move = self.move([part for part in (lines["move"], lines["flag"]) if part])
        assert self.lands(move, 0) and move - self.repeat < millimeters(self.pass_length) <= move

        rows = read_table(table, STEP_TITLES)
        assert [row[0] for row in rows] == [[str(groove + 1)] for groove in range(self.starts)]
        method = f"Marks, gear {teeth}" if teeth else "No mark works"
        for groove, (_, place, slide) in enumerate(rows):
            self.check_groove(method, groove, place, self.distance(slide))


def counted(count, noun):
    return f"{count} {noun}" + ("" if count == 1 else "s")


def count_changes(choices):
    used = [teeth for teeth in choices if teeth]
    return sum(before != after for before, after in zip(used, used[1:]))


def best_choices(steps, gears):
    """Tries every choice among the candidates. A step that has none gets None."""
    waits = [step.candidates() for step in steps]

    def cost(choices):
        return (count_changes(choices),
                sum(wait[teeth] for wait, teeth in zip(waits, choices) if teeth),
                [gears.index(teeth) for teeth in choices if teeth])

    return min(itertools.product(*(wait or [None] for wait in waits)), key=cost)


def check_plan(text, lathe, steps):
    plan = read_parts(PLAN, text)
    choices = best_choices(steps, lathe.gears())
    changes = counted(count_changes(choices), "gear change")
    assert plan["title"] == f"JOB PLAN: {counted(len(steps), 'step')}, {changes}"
    ending = "MOVE BACK: In place of the marks, and only with the spindle stopped.\n"
    if any(step.starts > 1 for step in steps):
        ending += "  It only returns to the same groove. Begin each groove by its own row.\n"
    assert plan["ending"] == ending

    fitted = None
    sections = zip(steps, choices, headed_tables(plan["steps"]), strict=True)
    for number, (step, teeth, (heading, table)) in enumerate(sections, 1):
        verb = "fit" if not fitted else "keep" if fitted == teeth else "change to"
        lines = read_parts(STEP_LINES, heading)
        assert lines["title"] == f"{number}: {step.title}"
        assert lines["gear"] == (f"{verb} {teeth}" if teeth else "-")
        step.check_step(lines, table, teeth, lathe.rpm)
        seen[f"Gear {verb}" if teeth else "Gear -"] += 1
        fitted = teeth or fitted


def directions_needed(plan):
    """Returns the directions for what a machinist finds in the printed plan."""
    steps = headed_tables(read_parts(PLAN, plan)["steps"])
    is_too_far = any(heading.endswith(" TOO FAR\n") for heading, _ in steps)
    is_slid = any(slide != ["0 mm"] for _, table in steps
                  for _, _, slide in read_table(table, STEP_TITLES))
    seen[f"a sheet {with_or_without(is_too_far)} TOO FAR, "
         f"{with_or_without(is_slid)} TOP SLIDE"] += 1
    return TOO_FAR_DIRECTIONS * is_too_far + TOP_SLIDE_DIRECTIONS * is_slid


def check_sheet(text, chart_text, steps):
    """Expects the chart's opening, any leads, the directions that the plan needs, and the plan."""
    sheet, chart = read_parts(SHEET, text), read_parts(CHART, chart_text)
    assert sheet["opening"] == chart["opening"] and sheet["plan"] == chart["plan"]
    assert sheet["directions"] == directions_needed(sheet["plan"])
    assert all(line in chart_text for line in sheet["directions"].splitlines(keepends=True))

    multi_start = [step for step in steps if step.starts > 1]
    for step, line in zip(multi_start, sheet["leads"].splitlines(), strict=True):
        title, lead = re.fullmatch("LEAD OF (.*): (.*)", line).groups()
        assert title == step.title and step.distance([lead]) == step.lead
    seen[f"a sheet {with_or_without(sheet['counting'])} MARK NUMBERS, "
         f"{with_or_without(multi_start)} LEAD OF"] += 1


def check_opening(chart, lathe):
    dial = f"{counted(lathe.marks, 'mark')}, evenly spaced"
    assert chart["heading"].splitlines() == [
        f"Drive screw  {title_of(lathe.drive)}",
        f"Dial         {dial}" + (f": {', '.join(lathe.names())}" if lathe.given_names else ""),
        f"Dial gears   {', '.join(map(str, lathe.gears()))} teeth",
        *([f"Travel       {title_of(lathe.travel)}"] if lathe.travel else [])]

    counting = (
        "MARK NUMBERS: Pick one line on the dial as mark 1, and count every line as it\n"
        f"  comes up, numbered or not, to mark {lathe.marks}. The engraved numbers may differ.\n")
    assert chart["counting"] == (counting if not lathe.given_names and lathe.marks >= 2 else "")


def check_first_table(chart, lathe, cuts):
    rows = read_table(chart["table"], ["Thread", "Gear", "Safe marks", "Carriage distance"])
    for cut, (title, its_rows) in zip(cuts, split_at_titles(rows), strict=True):
        cut.check_same_groove(title, its_rows)

    # MARKS, KEEP THE DRIVE ENGAGED and CARRIAGE DISTANCE have two lines each.
    directions = read_parts(r"(?P<always>(?:.+\n){6})(?P<more>(?s:.*))", chart["directions"])
    assert f"take the first pass on mark {lathe.names()[0]}. " in directions["always"]
    assert directions["more"] == (TOO_FAR_DIRECTIONS if lathe.travel else "")


def check_grooves_tables(chart, cuts):
    multi_start = [cut for cut in cuts if cut.starts > 1]
    for cut, (heading, table) in zip(multi_start, headed_tables(chart["grooves"]), strict=True):
        cut.check_grooves(heading, table)


def check(lathe, threads):
    """Follows the chart for these threads, and then the sheet for any that are steps."""
    cuts = [Cut(lathe, *thread) for thread in threads]
    steps = [cut for cut in cuts if cut.pass_length]
    text = run([*lathe.arguments(), *(cut.argument for cut in cuts)])
    chart = read_parts(CHART, text)
    check_opening(chart, lathe)
    check_first_table(chart, lathe, cuts)
    check_grooves_tables(chart, cuts)
    assert bool(chart["plan"]) == bool(steps)

    if steps:
        check_plan(chart["plan"], lathe, steps)
        sheet = run([*lathe.arguments(), "--plan-only", *(step.argument for step in steps)])
        check_sheet(sheet, text, steps)


choose = random.Random(1)


def some_thread():
    return choose.choice(PITCHES), choose.choice(STARTS)


for _ in range(600):
    lathe = Lathe(choose.choice(DRIVES), choose.sample(GEARS, 3), choose.choice(MARKS))
    check(lathe, [some_thread()])

# Several threads and any number of gears, either of which may repeat, mostly with named marks.
for _ in range(400):
    marks = choose.choice(MARKS)
    drive, gears = choose.choice(DRIVES), choose.choices(GEARS, k=choose.randint(1, 6))
    threads = [some_thread() for _ in range(choose.randint(2, 5))]
    names = choose.sample(NAMES, marks) if choose.random() < 0.75 else None
    check(Lathe(drive, gears, marks, names), threads)

# Every count of starts up to 100, alone and then beside another thread.
for starts in range(1, 101):
    for others in [], [some_thread()]:
        lathe = Lathe(choose.choice(DRIVES), choose.sample(GEARS, 2), choose.choice(MARKS))
        check(lathe, [*others, (choose.choice(PITCHES), starts)])

expect_seen(20, [
    "any mark", "marks on one line", "marks on several lines",
    "Marks with the top slide", "Marks without the top slide",
    "No mark works with the top slide", "No mark works without the top slide",
    "By carriage with the top slide", "By carriage without the top slide"])

# Jobs of up to six steps, among threads that are only charted. Gears may repeat here too.
for _ in range(400):
    marks, travel = choose.choice(MARKS[:-2]), choose.choice([*LENGTHS, None, None, None])
    lengths = [each for each in LENGTHS if not travel or millimeters(each) <= millimeters(travel)]
    threads = [(*some_thread(), choose.choice(lengths)) for _ in range(choose.randint(0, 6))]
    rpm = choose.choice([None, 1, 60, 97, 2000]) if threads else None
    threads.insert(choose.randint(0, len(threads)), some_thread())
    drive, gears = choose.choice(DRIVES), choose.choices(GEARS, k=choose.randint(1, 5))
    names = choose.sample(NAMES, marks) if choose.random() < 0.5 else None
    check(Lathe(drive, gears, marks, names, travel, rpm), threads)

# Most of those steps have no safe mark. Metric threads on a metric drive make the gears compete.
METRIC = [pitch for pitch in PITCHES if pitch.endswith("mm")]
for _ in range(100):
    lathe = Lathe("6mm", choose.sample(GEARS, 5), choose.choice(MARKS[:4]))
    check(lathe, [(choose.choice(METRIC), choose.choice(STARTS), "31mm") for _ in range(6)])

expect_seen(20, [
    "Gear fit", "Gear keep", "Gear change to", "Gear -", "a gear that leaves more to the top slide",
    "a move that's too far", "a move that just fits"])
expect_seen(5, [
    "a sheet with MARK NUMBERS, with LEAD OF", "a sheet with MARK NUMBERS, without LEAD OF",
    "a sheet without MARK NUMBERS, with LEAD OF", "a sheet without MARK NUMBERS, without LEAD OF",
    "a sheet with TOO FAR, with TOP SLIDE", "a sheet with TOO FAR, without TOP SLIDE",
    "a sheet without TOO FAR, with TOP SLIDE", "a sheet without TOO FAR, without TOP SLIDE"])
