#!/usr/bin/env python3
# Runs a small fund of the kind that the program is tuned for, which is still large enough for
# several spill files. A sample of members is checked, in all three files, against a plain version
# that looks at every entry at every start and end point.
import collections
import csv
import datetime
import glob
import os
import subprocess
import sys

from lineup import FIELDS, RESULTS, equal_results, run

GENERATOR = os.path.join(os.path.dirname(os.path.abspath(__file__)), "../bench/make_fund.py")
NO_END = datetime.date.max.toordinal() + 1

Entry = collections.namedtuple("Entry", "field start stop value recorded place")


def is_sampled(member):
    return member.endswith(("00", "33", "66"))


def day_of(date):
    return datetime.date.fromisoformat(date).toordinal()


def read_sample(names):
    members = collections.defaultdict(list)
    for name in names:
        with open(name) as file:
            for line, (member, field, first, last, value, recorded) in enumerate(csv.reader(file), 1):
                if is_sampled(member):
                    stop = day_of(last) + 1 if last else NO_END
                    value = value.rstrip("0").rstrip(".") if "." in value else value
                    entry = Entry(field, day_of(first), stop, value, recorded, f"{name},{line}")
                    members[member].append(entry)
    return members


# What each file says about a day, by the file and the field. The fund has no gaps.
def facts_on(day, entries):
    covering = [entry for entry in entries if entry.start <= day < entry.stop]
    if not covering:
        return {}

    facts, values, conflicts = {}, ["", "", ""], []
    for i, field in enumerate(FIELDS):
        rivals = [entry for entry in covering if entry.field == field]
        latest = [entry for entry in rivals if all(it.recorded <= entry.recorded for it in rivals)]
        if not latest:
            facts["issues.csv", i] = f"missing,{field},,,,,,"
            continue

        low, high = (pick(latest, key=lambda entry: entry.value) for pick in (min, max))
        witness = f"{field},{low.value},{low.place}"
        if low.value == high.value:
            facts["sources.csv", i] = witness
            values[i] = low.value
        else:
            facts["issues.csv", i] = f"conflict,{witness},{high.value},{high.place}"
            conflicts.append(field)

    facts["periods.csv", 0] = ",".join(values + [" ".join(conflicts)])
    return facts


def add_plain_rows(member, entries, rows):
    begun = {}
    for day in sorted({day for entry in entries for day in (entry.start, entry.stop)}):
        facts = facts_on(day, entries)
        last = "" if day == NO_END else datetime.date.fromordinal(day - 1)
        for key, (start, fact) in sorted(begun.items()):
            if facts.get(key) != fact:
                rows[key[0]].append(f"{member},{datetime.date.fromordinal(start)},{last},{fact}\n")
                del begun[key]
        for key, fact in facts.items():
            begun.setdefault(key, (day, fact))


subprocess.run([sys.executable, GENERATOR, "fund", "8000"], check=True)
names = sorted(glob.glob("fund/*.csv"))
run(names, "roomy", "1G", cores=4, exit_code=1)

expected = {name: [] for name in RESULTS}
for member, entries in sorted(read_sample(names).items()):
    add_plain_rows(member, entries, expected)

for name, rows in expected.items():
    with open(f"roomy/{name}") as file:
        assert rows and [row for row in file if is_sampled(row.partition(",")[0])] == rows, name

run(names, "tight", "1M", cores=1, exit_code=1)
assert equal_results("roomy", "tight") == RESULTS
