# lineup

Lines up dated salaries, working hours and memberships into one history for each member of a pension fund. The input can be unsorted, and far larger than memory.

On any day, the latest recorded entry that covers it wins. If the latest ones disagree, the day gets no value and is flagged. Periods never overlap, they cover exactly the days that the input covers, and neighbors with the same values are joined.

## Running it

    stet build -o tmp/lineup
    tmp/lineup example/payroll.csv example/corrections.csv --out tmp/result

That prints `4 periods, 1 gap, 2 missing values, 1 conflict`, and tmp/result/periods.csv has:

    member,from,to,salary,hours,membership,conflicts
    ann,2020-01-01,2021-06-30,50000,37.5,active,
    ann,2021-07-01,2021-11-30,52000,37.5,active,
    ann,2021-12-01,2021-12-31,52000,,active,hours
    ann,2022-03-01,,,,deferred,

It exits with 0 if there are no conflicts, and with 1 if the result has some. It exits with 2 if it failed, as it does at the first bad row, whose file and line it names.

| Option | Meaning |
|-|-|
| `--out FOLDER` | Where the result goes. It replaces an earlier one there. |
| `--temp FOLDER` | Where to sort, if not in the `--out` folder. That takes about the size of the input, or twice that if the input is over about 25 GB (with four cores and the default memory). |
| `--memory SIZE` | About how much memory to use, 1G by default. The entries in force for a member on one day, and any very long lines, come on top of that. |

On four cores, 20 million shuffled entries (1.2 GB) take 3 seconds. 200 million (12 GB in, 24 GB out) take 70 seconds, much of it waiting for the disk, and 640 MB of memory.

## Input

Each file is CSV with one entry on each line, and `-` is standard input. The header names these columns in any order. Other columns are ignored.

| Column | Holds |
|-|-|
| `member` | Any text with no control characters, and no space at either end. |
| `field` | `salary`, `hours` or `membership`. |
| `from`, `to` | The first and last day, as YYYY-MM-DD. An empty `to`, or 9999-12-31, means that there's no end. |
| `value` | For salary and hours, a decimal with no sign, where `40` and `40.00` are the same. For membership, text as for `member`. |
| `recorded` | When the entry was made: a date, or a time with its offset, such as `2024-05-01T09:30:00Z`. A correction is just an entry that was recorded later. |

## Output

Rows are in byte order of member, as it's written in the CSV, and then in order of their last day. An empty `to` means that there's no end.

- **periods.csv** has the periods in which nothing about a member changed. A field is empty if it has no entry, or if `conflicts` names it.
- **sources.csv** has the `file` and `line` that gave each field's value, for each stretch of days.
- **issues.csv** has three kinds of `issue`. A `gap` is days between a member's entries that none covers. `missing` is days in a period with no entry for one field. A `conflict` gives two of the values that disagree, with their files and lines.

If periods.csv is there, all three files are whole and come from one run. A failure or a crash leaves the old result, the new one, or no periods.csv. It may also leave hidden files, which the next run removes.

## How it works

Chunks of lines become start and end points (src/input.stet, src/points.stet), which are sorted and spilled to disk as runs (src/point_sort.stet, src/spill.stet). The runs are merged in batches, and each member's points are swept in order of day (src/sweep.stet), with heaps of the entries in force (src/in_force.stet). src/stages.stet spreads that work over the cores.

## What's proved, and what's tested

Proved:
- Among the entries that the sweep has started for a field and that haven't ended, the value that's picked is that of a latest recorded one, with that entry's line. A conflict is flagged exactly when the latest recorded ones disagree, and names two that do. There's no value and no conflict only if every entry has ended.
- The step that cuts a history into stretches ends one exactly when what it's given changes, and starts the next where that one stops. So its stretches don't overlap or skip a day, and equal neighbors are joined.

Checked on every run: each field's days are judged in order, and as many of a member's entries end as start.

Only tested: everything that feeds those two steps or uses their answers. That's reading rows, telling which values are equal, sorting, spilling, merging, starting each entry on its first day, finding gaps and writing the files. So it's tested, and not proved, that the output covers exactly the input's days.
- All three files are compared with a day-by-day model (src/model.tests) on generated inputs, with `--memory` from one byte up.
- Crashes, power cuts, failing disks and two runs at once are simulated.
- test/large.py compares the periods of half a million entries with a second model, and the results of one core with those of four.
