#!/usr/bin/env python3
# make_fund.py FOLDER [MEMBERS]
#
# Writes ten years of a fund's records as twelve shuffled files, to time the program on. With the
# default 200,000 members, that's 27 million entries and 1.8 GB.
import calendar
import os
import random
import sys

YEARS = range(2015, 2025)
MONTHS = [
    (f"{year}-{month:02}-01", f"{year}-{month:02}-{calendar.monthrange(year, month)[1]}")
    for year in YEARS
    for month in range(1, 13)
]


def amount(cents):
    return f"{cents // 100}.{cents % 100:02}"


def time_on(date):
    second = rng.randrange(8 * 3600, 20 * 3600)
    return f"{date}T{second // 3600:02}:{second // 60 % 60:02}:{second % 60:02}Z"


def day_in(month):
    return f"{MONTHS[month][0][:8]}{rng.randrange(1, 29):02}"


def payroll(year):
    months = MONTHS[12 * YEARS.index(year) :][:12]
    for member in salaries:
        salaries[member] += rng.randrange(1, 200_000)
        salary = amount(salaries[member])
        for first, last in months:
            if rng.randrange(300) > 0:
                yield f"{member},salary,{first},{last},{salary},{time_on(last)}\n"

        hours = rng.choice(["20", "24", "32", "36", "37.5", "40"])
        yield f"{member},hours,{year}-01-01,{year}-12-31,{hours},{year}-01-01\n"


def memberships():
    for member in salaries:
        yield f"{member},membership,{MONTHS[0][0]},,active,{MONTHS[0][0]}\n"


def corrections():
    for member in rng.choices(list(salaries), k=6 * len(salaries)):
        month = rng.randrange(len(MONTHS) - 3)
        days = f"{day_in(month)},{day_in(month + rng.choice([2, 3]))}"
        recorded = time_on(f"2025-{rng.randrange(1, 13):02}-{rng.randrange(1, 29):02}")
        for _ in range(2 if rng.randrange(50) == 0 else 1):
            yield f"{member},salary,{days},{amount(rng.randrange(2_000_000, 9_000_000))},{recorded}\n"


def write_shuffled(name, lines):
    lines = list(lines)
    rng.shuffle(lines)
    with open(os.path.join(folder, name), "w") as file:
        file.write("member,field,from,to,value,recorded\n")
        file.writelines(lines)


folder = sys.argv[1]
member_count = int(sys.argv[2]) if len(sys.argv) > 2 else 200_000
rng = random.Random(1)
salaries = {
    f"M{number:08}": rng.randrange(2_000_000, 8_500_000)
    for number in rng.sample(range(10**8), member_count)
}

os.makedirs(folder, exist_ok=True)
for year in YEARS:
    write_shuffled(f"payroll-{year}.csv", payroll(year))
write_shuffled("memberships.csv", memberships())
write_shuffled("corrections.csv", corrections())
