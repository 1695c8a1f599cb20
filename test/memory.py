#!/usr/bin/env python3
# Measures the built program's peak memory against --memory, on inputs that are far larger.
import datetime
import itertools
import os
import random
import subprocess
import sys

from lineup import start, write_input

# README.md allows this much on top of --memory.
EXTRA_MB = 32

# This many records alone take over 60 MB.
ENTRY_COUNT = 2_000_000


def date_of(day):
    return datetime.date.fromordinal(day + 1)


def row(member, first, last, value):
    return f"{member},hours,{date_of(first)},{date_of(last)},{value},2020-01-01\n"


# A child's peak starts from its parent's, so this script never holds an input.
def check_peak(title, names, exit_code, stdin=None, memory=8 << 20):
    child = start(names, "out", memory, cores=4, stdin=stdin)
    _, status, usage = os.wait4(child.pid, 0)
    peak_mb = usage.ru_maxrss >> (20 if sys.platform == "darwin" else 10)
    print(f"{title}: {peak_mb} MB")
    assert os.waitstatus_to_exitcode(status) == exit_code, (title, status)
    assert peak_mb <= (memory >> 20) + EXTRA_MB, (title, peak_mb)


# With the default memory, these would all be merged at once.
def check_many_files():
    rng = random.Random(1)
    names = [
        write_input(f"{day}.csv", (row(rng.randrange(50_000), day, day, 8) for _ in range(1000)))
        for day in range(ENTRY_COUNT // 1000)
    ]
    check_peak("many files", names, exit_code=0)


def check_one_member():
    name = write_input("one.csv", (row("m", day, day, day) for day in range(ENTRY_COUNT)))
    check_peak("one member", [name], exit_code=0)
    with subprocess.Popen(["cat", name], stdout=subprocess.PIPE) as cat:
        check_peak("a pipe", ["-"], exit_code=0, stdin=cat.stdout)


# Each of these outranks the ones before it in one of the heaps, so they end out of sight below it.
def check_buried_entries():
    rows = (row("m", day, day + 3, 1_000_000 + day) for day in range(ENTRY_COUNT))
    check_peak("buried entries", [write_input("buried.csv", rows)], exit_code=1)


# Someone who works every other day gets a period, a gap and two missing values for each entry.
def check_shifts():
    rows = (row(i // 200, i % 200 * 2, i % 200 * 2, 8) for i in range(ENTRY_COUNT))
    check_peak("shifts", [write_input("s" * 100 + ".csv", rows)], exit_code=0, memory=80 << 20)


# A small entry can make many long rows: each period repeats the member's label, and each source and
# conflict has file names. This tries every mix of those, within batches and across them.
def check_large_results():
    def rows(member_count, label, values):
        for member in range(member_count):
            yield f"{member},membership,{date_of(0)},,{label},2020-01-01\n"
            for day in range(0, 800_000 // member_count, 2 * len(values)):
                yield from (row(member, day, day, value) for value in values)

    for member_count, label_size, values in itertools.product([1, 2000], [1, 300], [[8], [8, 9]]):
        name = write_input("large.csv", rows(member_count, "l" * label_size, values))
        for path, memory in itertools.product([name, "./" * 150 + name], [8 << 20, 40 << 20]):
            title = f"{member_count} members, label {label_size}, {values}, name {len(path)}"
            check_peak(title, [path], exit_code=len(values) - 1, memory=memory)


# Each of these rows is for three fields, and makes four rows of the result.
def check_withdrawals():
    rows = (f"{member:0100},withdraw,2020-01-01,,all,2020-01-01\n" for member in range(1_000_000))
    name = write_input("withdrawals.csv", rows)
    check_peak("withdrawals", [name], exit_code=1)
    with subprocess.Popen(["cat", name], stdout=subprocess.PIPE) as cat:
        check_peak("piped withdrawals", ["-"], exit_code=1, stdin=cat.stdout, memory=16 << 20)


# Asking for less never costs more memory, or much more time. 512 is what's left without an M.
def check_small_settings():
    name = write_input("small.csv", (row(member, 0, 0, 8) for member in range(400_000)))
    for memory in [1 << 22, 1 << 18, 1 << 14, 512, 1, 0]:
        before = sum(os.times()[2:4])
        check_peak(f"--memory {memory}", [name], exit_code=0, memory=memory)
        seconds = sum(os.times()[2:4]) - before
        assert seconds < 5, (memory, seconds)


check_many_files()
check_one_member()
check_buried_entries()
check_shifts()
check_large_results()
check_withdrawals()
check_small_settings()
