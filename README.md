# lineup

Lines up dated salaries, working hours and memberships into one history for each member of a pension fund. The input can be unsorted, and far larger than memory.

On any day, the latest recorded entry or withdrawal that covers it wins. If the latest ones disagree, the day gets no value and is flagged. Periods never overlap, they cover exactly the days on which some entry has no later withdrawal, and neighbors with the same values are joined.

## Running it

    stet build -o tmp/lineup
    tmp/lineup example/payroll.csv example/corrections.csv --out tmp/result

That prints `4 periods, 1 gap, 2 missing values, 1 conflict`, and tmp/result/periods.csv has:

    member,from,to,salary,hours,membership,conflicts
    ann,2020-01-01,2021-06-30,50000,37.5,active,
    ann,2021-07-01,2021-11-30,52000,37.5,active,
    ann,2021-12-01,2021-12-31,52000,,active,hours
    ann,2022-03-01,,,,deferred,

It exits with 1 if the result has conflicts or unmatched members, and with 0 if it has neither. It exits with 2 if it failed, as it does at the first bad row, whose file and line it names.

| Option | Meaning |
|-|-|
| `--out FOLDER` | Where the result goes. It replaces an earlier one there. If the name comes to mean another folder during the run, the run still saves in the one that it began with, or exits with 2. |
| `--temp FOLDER` | Where to sort, if not in the `--out` folder. That takes about two thirds of the size of the input, or up to twice that if the input is over about 200 GB or 3,000 files (with four cores and the default memory). |
| `--memory SIZE` | About the most memory to use, 1G by default. Anything under 4M counts as 4M. It uses less where that's as fast. Up to about 32 MB comes on top of that. So do the most entries that a member has in force on one day, any very long lines or file names, and a list of the sorted runs. With four cores, that list takes about 1 KB for each file, and 3 MB for each GB of input at 4M, or a tenth of that at 40M. |
| `--round-salary N` | Rounds each salary in periods.csv to N decimal places. N is a whole number from 0 to 9, and anything else is refused. See [Rounding salaries](#rounding-salaries). |

On four cores, ten years of a fund with 200,000 members (27 million shuffled entries, 1.8 GB in and 2.2 GB out) take about 1.2 seconds and 80 MB of memory, if the disk keeps up. `bench/make_fund.py FOLDER` writes that input.

## Input

Each file is CSV with one entry or withdrawal on each line, and `-` is standard input. The header names these columns in any order. Other columns are ignored.

| Column | Holds |
|-|-|
| `member` | Any text with no ASCII control characters, and no ASCII space, no-break space (U+00A0), zero-width space (U+200B) or byte-order mark (U+FEFF) at either end. |
| `field` | `salary`, `hours` or `membership`, or `withdraw` for a withdrawal. |
| `from`, `to` | The first and last day, as YYYY-MM-DD. An empty `to`, or 9999-12-31, means that there's no end. |
| `value` | For salary and hours, a decimal with no sign, where `40` and `40.00` are the same. For membership, text as for `member`. For a withdrawal, `salary`, `hours`, `membership` or `all`. It's never empty. |
| `recorded` | When the entry was made: a date, or a time with its offset, such as `2024-05-01T09:30:00Z`. A correction is just an entry that was recorded later. |

A member or a membership with one of those at an end is a bad row, quoted or not, and nothing is trimmed. Other look-alikes are still different members.

An entry or a withdrawal is a bad row if its `recorded` is more than 24 hours after the run began, by the machine's clock, since a time in the future would beat every correction. Exactly 24 hours passes, and that margin allows for time zones. A date with no time counts as 00:00 UTC. `from` and `to` may lie in the future. A date that's mistyped into the past can't be known.

Every input has to end with a newline (LF or CR LF), even a pipe or a file with only a header. Otherwise it may have been cut short, and it's refused. A cut that falls exactly between lines can't be known.

If an input file changes while it's being read, the run exits with 2 and the old result stays. That goes for a file on standard input too, even one that's open for writing, or partly read as in `{ read title; lineup - --out result; } < in.csv`. Such a file is read from where it stood, and its lines are numbered from there. It's told from a pipe by /dev/stdin. On a system where that can't be done, such as Linux without /proc, it's read as a pipe, and a change isn't noticed.

A run whose result would overwrite one of its inputs is refused. That isn't checked for a pipe, or for a standard input that's partly read or open for writing. So `cat result/sources.csv | lineup - --out result` loses that input.

### Recording a leaver

Sending an entry again with an earlier end doesn't shorten the old one. To take days back, as for a leaver or a row that was filed under the wrong member, withdraw them. example/leavers.csv says that Ann left on 2021-06-30:

    member,field,from,to,value,recorded
    ann,withdraw,2021-07-01,,all,2022-04-01

Give it along with her entries:

    tmp/lineup example/payroll.csv example/leavers.csv --out tmp/result

That prints `1 period, 0 gaps, 0 missing values, 0 conflicts, 3 withdrawn values`, and periods.csv has:

    member,from,to,salary,hours,membership,conflicts
    ann,2020-01-01,2021-06-30,50000,37.5,active,

A withdrawal only takes days from entries that were recorded before it. An entry that was recorded at the same time is in conflict with it. A later entry wins on its own days, as when Ann rejoins, and where that ends the withdrawal holds again.

## Output

Rows are in byte order of member, as it's written in the CSV, and then in order of their last day. An empty `to` means that there's no end.

- **periods.csv** has the periods in which nothing about a member changed. A day is in one if some field has a value or a conflict. A field is empty if it has no entry, if it's withdrawn, or if `conflicts` names it.
- **sources.csv** has the `file` and `line` that gave each field's value, for each stretch of days. A stretch in which a field is withdrawn has an empty value and the withdrawal's line, inside a period or not, even if there was nothing to withdraw.
- **issues.csv** has four kinds of `issue`. A `gap` is all the days between two of a member's periods. `missing` is days in a period with no entry or withdrawal for one field. A `conflict` gives two of the values that disagree, with their files and lines, and a withdrawal's is empty. An `unmatched` member has withdrawals and no entry at all, and so may be mistyped. That row runs from their first withdrawn day to the last, and names their first withdrawal.

The summary ends with counts of `withdrawn values`, which are the rows of sources.csv with an empty value, and of `unmatched members`. Each is left out if it's zero.

If periods.csv is there, all three files are whole and come from one run. A failure or a crash leaves the old result, the new one, or no periods.csv. It may also leave hidden files, which the same user's next run removes.

The temporary files have no checksums, and nor has the result. If the disk changes a digit in one, that isn't noticed.

### Permissions

A result file gets no permission that the file it replaces lacked when the new result was ready. So a `chmod` during a run is kept. If it can't be, the run exits with 2 and the old result stays. One that comes in the last moment, while the three files are getting their names, can be lost.

Where a result file is missing, as periods.csv can be after an interrupted run, the new one gets no permission that either remaining result file lacks, nor any that the umask forbids. So to keep a result private, make all three files private. In a folder with none of the three, they get the permissions of any new file.

The hidden files are private until the new result is ready.

### Rounding salaries

With `--round-salary N`, a salary in periods.csv is rounded to the nearest number with N decimal places, and exactly half goes up. That's done once, on the decimal as it was entered, however long that is. As with any number, no zeros end a fraction. So with `--round-salary 2`, 52000.125 becomes `52000.13`, 1.0049999 becomes `1`, and 48000.5 stays `48000.5`.

Two periods that touch are joined if they show the same after rounding, and the summary counts them as one. An empty salary stays empty, and hours and memberships are never rounded.

sources.csv and issues.csv are the same as without the option. They keep the unrounded figures, and equally recent salaries that differ are in conflict even if they'd round alike.

## How it works

Each core reads a chunk of lines (src/input.stet), and packs each entry's start and end points into one record (src/records.stet), which is sorted by its start. A withdrawal is an entry with an empty value, in one record even if it's for all fields. src/quick_rows.stet reads the usual rows, and src/entries.stet all the others. The records are sorted and spilled to disk as runs (src/record_sort.stet, src/spill.stet), which are merged in batches (src/merge.stet). Each member's points are then swept in order of day (src/batches.stet, src/sweep.stet), holding the entries in force (src/in_force.stet) and noting whether there are only withdrawals (src/matching.stet). A salary is rounded (src/rounding.stet) to see whether it begins a new period, and again as that's written. src/stages.stet spreads that work over the cores, and src/output.stet syncs the result as it's written.

## What's proved, and what's tested

src/rules.stet, src/history.stet and src/decimals.stet state the rules that the claims use, and src/proofs/ has the lemmas. A proof is about runs that finish. None says that a run does finish, or how soon.

Proved, of the history that's worked out from any one member's entries and withdrawals (`Sweep.finish_member`). No proof covers the whole way from the input files to that history, or from there to the result's files.
- On each day, a field has the value of its latest recorded entry, and never one that was withdrawn later. It's in conflict exactly when the latest disagree, as an entry and a withdrawal do. It has neither only if each entry that covers the day has a later withdrawal. The order of the rows makes no difference to that.
- Periods never overlap, and cover exactly the days on which some entry has no later withdrawal, so a withdrawal never adds a day. Two that touch never show the same, and the gaps are exactly the whole stretches between them.
- With rounding, a period's salary is the winning one, rounded, and the rounded salaries decide whether two periods show the same. Hours and memberships aren't rounded. Conflicts and sources still go by the unrounded figures.
- Each field has just one source, conflict or missing value on each day of a period. Outside one, it has a source just where it's withdrawn, and is never missing. A source is the first line of the latest entries or withdrawals, and a conflict names the first and last of their values in byte order, where `10000` comes before `9000`.
- A member is flagged as unmatched just if they have withdrawals and no entry, with the first and last of their days and the first of their lines.
- All of that holds with the short cuts that are taken for speed, such as dropping an entry that can never win.

Proved, of the steps before and after that, each by itself:
- Text that doesn't end in a newline is never accepted as rows (`pack_lines`). That every input's end gets there, and the same rule for a header, are only tested.
- Neither reader ever packs a record whose time is more than 24 hours after the start that it's given (`pack_lines`). That this is when the run began, that such a row stops the run, and that an earlier one passes, are only tested.
- Once a row is known to be an entry or a withdrawal, reading its `value` never turns it into the other. Telling which it is, and which fields a withdrawal names, are only tested.
- A packed record reads back as its entry, and packing it changes no other.
- Sorting puts a chunk or a batch in order of member and first day, and loses or repeats nothing. That's for whole records whose members have no zero byte.
- A merge of sorted runs passes on exactly the records that nothing still on disk could come before.
- Each record that's swept goes into just one history, and if the records are sorted, no history mixes two members. The checks for where a member ends are right too. That a member is never split into two histories, whose periods could overlap, is only tested.
- The quick reader reads a member, a membership, a field's name, a number and a date as the plain one does. Both use the same search for an invisible end, which is only tested.
- The quick reader turns HH:MM:SS into the right number of seconds. Making a whole `recorded` time from its date, time and offset is only tested, though that decides which entry wins.
- A line number is written as its digits. This proof and the one for dates take a table to be right, and a test checks every item of both tables.
- Rounding a decimal of any length gives the nearest number with that many places, with half going up, so it moves by at most half a unit in the last of them. The result has no bare point and no zero that doesn't count. The proof assumes that the readers have already dropped such zeros and refused anything but a decimal, which is only tested.
- Each time that a field's ended entries are cleared away, each of its two heaps keeps at most twice as many entries as were once in force together. The program's use of memory is only tested.

Checked on every run, since no proof follows the records to disk and back:
- Each record that's swept is whole, and has at least one day.
- A member's days come in order, and so do the members where two batches meet.
- As many entries come out of the merges as were spilled.

Only tested: the rest.
- Reading: dividing the files into chunks and the rows into cells, the plain reader, putting a quick row together from its cells, numbering lines, and noticing that an input has changed.
- Sorting and sweeping: spilling, where a merge reads next, where a batch's sweep stops and is taken up again, passing each batch on and joining the results, and getting `--round-salary` to each sweep.
- Writing: that each row of a history is written once, with the right member, days and text (such as its rounded salary), and that a field's equal rows in sources.csv and issues.csv are joined.
- Finishing: saving the files in the right folder, their permissions, the summary and the exit code.

What the tests do:
- The quick ways of reading a row, sorting, picking a day's entry, and writing a date or a number are each compared with a plain one.
- All three files, the summary and the exit code are compared with a day-by-day model (src/model.tests) on generated entries and withdrawals, with `--memory` from one byte up, and with and without `--round-salary`.
- A file and standard input are cut at every byte inside each kind of line. test/large.py cuts larger files and real pipes around the ends of reads and chunks.
- Members and memberships are tried with the three invisible characters, and parts of them, at each end and inside, through both readers.
- Crashes, power cuts, failing disks, two runs at once and an input that's rewritten during a run are simulated.
- Before each file operation of a run, `--out` is made to name another folder. A run into a private result is killed at each one too, and then run again.
- The old files' modes and groups are generated, before and during a run. test/permissions.py tries real umasks and ACLs.
- A file on standard input is rewritten after each byte that's read. test/stdin.py rewrites real ones that are partly read or open for writing.
- A `recorded` time is tried a microsecond either side of the 24 hours, in each spelling and through both readers.
- A merge hands out at least half of what it reads, on generated runs.
- test/large.py compares the periods of half a million entries with a second model, with and without withdrawals and rounding, and the results of one core with those of four. It checks that rounding leaves sources.csv and issues.csv the same, byte for byte. It also runs salaries of a million digits, members who have hundreds of thousands of entries in force, and 2,000 files that list one member after another.
- test/fund.py runs a fund of a million entries, and compares some members' rows in all three files with a plain version.
- test/memory.py measures the built program's peak against `--memory 8M`, on two million entries: in 2,000 files, for one member, from a pipe, and all in conflict. It also tries other settings from 0 to 80M, a million withdrawals of all fields, and results that are many times the size of their input.
