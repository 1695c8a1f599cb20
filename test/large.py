#!/usr/bin/env python3
# Runs inputs that are much larger than --memory through the built program, on real cores and a real
# disk, and checks every period against a day-by-day painting of the same entries.
import datetime
import decimal
import itertools
import os
import random
import subprocess

from lineup import FIELDS, HEADER, RESULTS, TIMEOUT, equal_results, run, write_input

FEEDS = [
    '"$PROGRAM" cut.csv',
    '"$PROGRAM" - < cut.csv',
    'cat cut.csv | "$PROGRAM" -',
    'cat cut.csv | "$PROGRAM" /dev/stdin',
]
DATES = [str(datetime.date(1900, 1, 1) + datetime.timedelta(day)) for day in range(300_000)]


# An entry with an empty value is a withdrawal, whose field may be "all".
def line_of(member, field, first, last, value, recorded):
    field, value = ("withdraw", field) if value == "" else (field, value)
    return f"{member},{field},{DATES[first]},{DATES[last]},{value},{DATES[recorded]}\n"


def write_entries(name, entries):
    write_input(name, itertools.starmap(line_of, entries))


def periods_in(out):
    with open(f"{out}/periods.csv") as file:
        return file.read().splitlines()[1:]


def rounded(salary, places):
    unit = decimal.Decimal(1).scaleb(-places)
    return f"{decimal.Decimal(salary).quantize(unit, decimal.ROUND_HALF_UP).normalize():f}"


def painted_periods(member, entries, places=None):
    latest = {}
    for _, named, first, last, value, recorded in entries:
        changed = FIELDS if named == "all" else [named]
        for day, field in itertools.product(range(first, last + 1), changed):
            fields = latest.setdefault(day, {})
            if field not in fields or fields[field][0] < recorded:
                fields[field] = (recorded, {value})
            elif fields[field][0] == recorded:
                fields[field][1].add(value)

    def cells_on(day):
        if day not in latest:
            return None
        values = [latest[day][field][1] if field in latest[day] else {""} for field in FIELDS]
        if values == [{""}] * 3:
            return None
        conflicts = " ".join(field for field, tied in zip(FIELDS, values) if len(tied) > 1)
        shown = [min(tied) if len(tied) == 1 else "" for tied in values]
        if shown[0] and places is not None:
            shown[0] = rounded(shown[0], places)
        return ",".join(shown + [conflicts])

    for cells, days in itertools.groupby(range(min(latest), max(latest) + 1), cells_on):
        if cells is not None:
            days = list(days)
            yield f"{member},{DATES[days[0]]},{DATES[days[-1]]},{cells}"


def random_entry(rng, member, day_count):
    first = rng.randrange(day_count)
    value = rng.choice(["8", "37.5", "123456789.25", "123456789.75"])
    return member, rng.choice(FIELDS), first, first + rng.randrange(12), value, rng.randrange(6)


def random_entry_or_withdrawal(rng, member, day_count):
    _, field, first, last, value, recorded = random_entry(rng, member, day_count)
    if rng.randrange(3) == 0:
        field, value = rng.choice([field, "all"]), ""
    return member, field, first, last, value, recorded


# The salaries are close together, so that many neighbors round alike.
def random_row_with_fraction(rng, member, day_count):
    _, field, first, last, value, recorded = random_entry_or_withdrawal(rng, member, day_count)
    if field == "salary" and value:
        value = str(decimal.Decimal(rng.randrange(999_980, 1_000_020)) / 1000)
    return member, field, first, last, value, recorded


def check_shuffled_fund(random_row, places=None):
    options = [] if places is None else ["--round-salary", str(places)]
    rng = random.Random(1)
    members = {f"NL-{i}": [random_row(rng, f"NL-{i}", 60) for _ in range(20)] for i in range(20_000)}

    # This member's points fill many batches.
    members["NL-5x"] = [random_row(rng, "NL-5x", 200_000) for _ in range(100_000)]
    entries = [entry for history in members.values() for entry in history]
    rng.shuffle(entries)
    write_entries("fund.csv", entries)

    run(["fund.csv", *options], "roomy", "1G", cores=1, exit_code=1)
    expected = [row for m in sorted(members) for row in painted_periods(m, members[m], places)]
    assert periods_in("roomy") == expected

    for memory in ["16M", "4M"]:
        run(["fund.csv", *options], memory, memory, cores=4, exit_code=1)
        assert equal_results("roomy", memory) == RESULTS

    if options:
        run(["fund.csv"], "unrounded", "1G", cores=4, exit_code=1)
        assert equal_results("roomy", "unrounded") == RESULTS[1:]


# One salary carries through a million digits. Another has a million places, and is in many periods.
def check_long_salaries():
    nines = "9" * 1_000_000
    salaries = [("a", "salary", 0, 0, f"{nines}.995", 0), ("b", "salary", 0, 99_999, f"1.004{nines}", 0)]
    write_entries("long.csv", salaries + [("b", "hours", day, day, day, 0) for day in range(100_000)])
    run(["long.csv", "--round-salary", "2"], "long", "16M", cores=4, exit_code=0)
    assert periods_in("long") == [f"a,{DATES[0]},{DATES[0]},1{'0' * len(nines)},,,"] + [
        f"b,{DATES[day]},{DATES[day]},1,{day},," for day in range(100_000)
    ]


# This would take hours if each day looked at every entry in force.
def check_deep_overlap():
    write_entries("deep.csv", (("m", "hours", day, 299_999, 40, 0) for day in range(300_000)))
    run(["deep.csv"], "deep", "16M", cores=4, exit_code=0)
    assert periods_in("deep") == [f"m,{DATES[0]},{DATES[-1]},,40,,"]


# The same goes for entries that all disagree, and that each outlast the one before.
def check_deep_conflict():
    write_entries("tied.csv", (("m", "hours", day, 150_000 + day, day, 0) for day in range(150_000)))
    run(["tied.csv"], "tied", "16M", cores=4, exit_code=1)
    assert periods_in("tied") == [
        f"m,{DATES[0]},{DATES[0]},,0,,",
        f"m,{DATES[1]},{DATES[-2]},,,,hours",
        f"m,{DATES[-1]},{DATES[-1]},,149999,,",
    ]


# And for tied entries with no end, of which only one of the two heaps has to keep each.
def check_one_sided_conflict():
    for step in [1, -1]:
        entries = (("m", "hours", day, 299_999, 500_000 + step * day, 0) for day in range(300_000))
        write_entries("sided.csv", entries)
        before = os.times().children_user
        run(["sided.csv"], "sided", "16M", cores=4, exit_code=1)

        # This takes a tenth of a second, or most of a minute if each day passes over that heap.
        assert os.times().children_user - before < 10
        assert periods_in("sided") == [
            f"m,{DATES[0]},{DATES[0]},,500000,,",
            f"m,{DATES[1]},{DATES[-1]},,,,hours",
        ]


# Each employer's file lists one member's history after another. So every run has a member's records
# in a clump, and nothing else near them.
def check_grouped_members():
    members = [f"M{number:05}" for number in range(30_000)]
    shuffled = random.Random(1).sample(members, len(members))
    names = [f"employer-{number}.csv" for number in range(2000)]
    for number, name in enumerate(names):
        staff = shuffled[number :: len(names)]
        write_entries(name, ((m, "hours", day, day, 40, 0) for m in staff for day in range(100)))

    before = sum(os.times()[2:4])
    run(names, "grouped")

    # This takes about a second, or most of a minute if each member needs a read of every run.
    seconds = sum(os.times()[2:4]) - before
    assert seconds < 10, seconds
    assert periods_in("grouped") == [f"{m},{DATES[0]},{DATES[99]},,40,," for m in members]


# Every row has 64 bytes, so the cuts fall on both sides of where a read, a piece or a chunk ends.
def check_cut_inputs():
    rows = (f"{member},hours,2020-01-01,,40,2020-01-01\n".zfill(64) for member in range(40_000))
    text = HEADER + "".join(rows)
    edges = [0, 1 << 16, 1 << 17, 1 << 18, 1 << 20, len(text) - len(HEADER) - 64]
    sizes = [len(HEADER) + edge + step for edge in edges for step in [-1, 0, 1, 63]]
    for size, memory, feed in itertools.product(sizes, ["4M", "1G"], FEEDS):
        with open("cut.csv", "w") as file:
            file.write(text[:size])
        command = f"{feed} --out cut --memory {memory}"
        done = subprocess.run(command, shell=True, capture_output=True, text=True, timeout=TIMEOUT)
        line_count = text.count("\n", 0, size)
        if text[size - 1] == "\n":
            assert done.returncode == 0 and len(periods_in("cut")) == line_count - 1, (size, done)
        else:
            message = f":{line_count + 1}: the input may have been cut short"
            assert done.returncode == 2 and message in done.stderr, (size, done)


check_shuffled_fund(random_entry)
check_shuffled_fund(random_entry_or_withdrawal)
check_shuffled_fund(random_row_with_fraction, places=2)
check_long_salaries()
check_deep_overlap()
check_deep_conflict()
check_one_sided_conflict()
check_grouped_members()
check_cut_inputs()
