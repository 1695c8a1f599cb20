# lineup

A pension fund's calculations need periods in which nothing about a member changed. `lineup` makes them from CSV files of dated salaries, working hours and memberships, which can be unsorted and far larger than memory. It also says where each value came from, and lists the gaps and conflicts.

On any day, the entry that was recorded last wins, so a correction is just a later entry. If the latest entries disagree, the field gets no value on that day and is flagged.

## An example

example/payroll.csv has Ann's entries:

    member,field,from,to,value,recorded
    ann,salary,2020-01-01,2020-12-31,50000,2020-01-05
    ann,salary,2021-01-01,2021-12-31,50000.00,2021-01-05
    ann,hours,2020-01-01,2021-12-31,37.5,2020-01-05
    ann,membership,2020-01-01,2021-12-31,active,2020-01-05
    ann,membership,2022-03-01,,deferred,2022-03-01

example/corrections.csv raises her salary, and disagrees with itself about her hours in December:

    member,field,from,to,value,recorded
    ann,salary,2021-07-01,2021-12-31,52000,2022-02-01
    ann,hours,2021-12-01,2021-12-31,30,2022-02-01
    ann,hours,2021-12-01,2021-12-31,32,2022-02-01

Build the program, and run it on both:

    stet build -o tmp/lineup
    tmp/lineup example/payroll.csv example/corrections.csv --out tmp/result

It prints `4 periods, 1 gap, 2 missing values, 1 conflict`, and exits with 1 because of the conflict. tmp/result/periods.csv then has:

    member,from,to,salary,hours,membership,conflicts
    ann,2020-01-01,2021-06-30,50000,37.5,active,
    ann,2021-07-01,2021-11-30,52000,37.5,active,
    ann,2021-12-01,2021-12-31,52000,,active,hours
    ann,2022-03-01,,,,deferred,

Sending an entry again with an earlier end doesn't shorten the old one. To take days back, you withdraw them. example/leavers.csv says that Ann left on 2021-06-30:

    member,field,from,to,value,recorded
    ann,withdraw,2021-07-01,,all,2022-04-01

Give it along with her entries:

    tmp/lineup example/payroll.csv example/leavers.csv --out tmp/result

That prints `1 period, 0 gaps, 0 missing values, 0 conflicts, 3 withdrawn values`, and leaves only her first period. A withdrawal takes days only from entries that were recorded before it, so Ann can rejoin.

## The input

Each file has one entry or withdrawal on each line, and `-` is standard input. Its header names these columns in any order, and other columns are ignored.

- `member` is any text without control characters, and without a space at either end.
- `field` is `salary`, `hours` or `membership`, or `withdraw` for a withdrawal.
- `from` and `to` are the first and last day, as YYYY-MM-DD. An empty `to`, or 9999-12-31, means that there's no end.
- `value` is a decimal with no sign for a salary or hours, and text like a member's for a membership. A withdrawal's value is the name of a field, or `all`.
- `recorded` is when the row was made, as a date or as a time with its offset, such as `2024-05-01T09:30:00Z`. It can't be more than 24 hours after the run began.

A bare `recorded` date counts as 00:00 UTC. So it can lose to a timed entry of that day, or of the evening before in a western time zone: `2021-07-06` loses to `2021-07-05T17:30:00-07:00`.

The run stops at the first bad row, and names its file and line. It also stops if a file changes while it's being read, or if an input doesn't end with a newline, since it may have been cut short. A cut that falls exactly between lines can't be noticed.

## The result

The `--out` folder gets three files, which replace any earlier result there.

- **periods.csv** has the periods in which nothing about a member changed. A field is empty if it has no entry, if it's withdrawn, or if `conflicts` names it.
- **sources.csv** has the file and line that gave each value, or that withdrew it.
- **issues.csv** lists what may need a look. A `gap` is the days between two periods, and a `missing` field has neither an entry nor a withdrawal during a period. A `conflict` names two of the rows that disagree. An `unmatched` member has withdrawals and no entry, and so may be mistyped.

The printed summary writes a thousand as `1,000`, so a script shouldn't split it at every comma. The exit code is 1 if there are conflicts or unmatched members, 0 if there are neither, and 2 if the run failed.

If periods.csv is there, all three files are whole and come from one run. A failure or a crash leaves the old result, the new one, or no periods.csv. It may leave hidden files, which the same user's next run removes. A crash can also leave an empty, visible `tmp-…` file, which no run removes.

A new file gets no permission that the one it replaces lacked. To keep a result private, make all three files private.

A run is refused if its result would overwrite one of its inputs. That isn't checked for a pipe, or for a standard input that's partly read or open for writing. So both of these lose their input:

    cat result/sources.csv | tmp/lineup - --out result
    { read title; tmp/lineup - --out result; } < result/sources.csv

## Options

- `--round-salary N` rounds each salary in periods.csv to N decimal places, from 0 to 9, and exactly half goes up. Neighbors that then show the same are joined. The other two files keep the unrounded figures.
- `--memory SIZE` is about the most memory to use, and is 1G by default. Allow about 32 MB on top of it, and more for the unusual inputs that NOTES.md lists.
- `--temp FOLDER` is where to sort, if not in the `--out` folder. Allow about twice the input's size there. Sorting took about two thirds of it with short member numbers, 0.9 times with UUIDs for members, and 1.8 times with `--memory 4M`.

On four cores, ten years of a fund with 200,000 members took about 1.2 seconds and 80 MB of memory, with a disk that kept up. That's 27 million entries in 1.8 GB, which `python3 bench/make_fund.py FOLDER` writes. NOTES.md has the finer rules.

## What's proved, and what's only tested

These rules are proved of the history that's worked out from any one member's rows.

- On each day, a field has the value that was recorded last, and never one that was withdrawn later, whatever the order of the rows. It's in conflict exactly when the latest rows disagree, as an entry and a withdrawal do.
- Periods never overlap, and cover exactly the days on which some entry has no later withdrawal. So a withdrawal never adds a day.
- Two periods that touch never show the same, and the gaps are exactly the stretches between periods.
- On each day of a period, each field has just one source, conflict or missing value. Outside a period, it has a source just where it's withdrawn. A source or a conflict names only rows that are among the latest.
- A member is unmatched exactly if they have withdrawals and no entry.
- Only the winning salary is rounded. Conflicts and sources go by the unrounded figures.

**No proof covers the whole way from the input files to that history, or from there to the result's files.** Nor does any say that a run finishes. These steps along the way are proved, each by itself.

- Text that stops in the middle of a line is never accepted as rows. That every input's end reaches this check, and the same rule for a header, are only tested.
- No row is accepted if it was recorded more than 24 hours after a given time. That this is when the run began, that such a row stops the run, and that an earlier row passes, are only tested.
- Reading a row's value never turns an entry into a withdrawal, or the reverse. Telling which it is, and which fields it withdraws, are only tested.
- The short cut for usual rows reads names, numbers and dates as the plain reader does, and a line number is written correctly. That takes two lookup tables to be right, and tests check all of both. The plain reader is only tested. So is working out a whole `recorded` time, though that decides which row wins.
- A row is unchanged by being packed for sorting. Sorting a batch of whole rows puts them in order of member and first day, and loses or repeats none. Merging sorted batches passes on just the rows that nothing still on disk could come before.
- Each sorted row goes into just one history, and no history mixes two members. That a member is never split into two histories, whose periods could overlap, is only tested.
- Rounding gives the nearest number, however long the salary is, so it moves by at most half a unit in the last place. That assumes a decimal with no needless zeros, and that the readers give one is only tested.

Every run checks that as many rows come back from its temporary files as went in, and that they're whole and in order. There are no checksums, there or in the result, so a digit that the disk changes isn't noticed.

Everything else is only tested. That includes reading CSV, numbering lines, noticing a changed input, passing rows and options between the steps, writing and saving the result, its permissions, the summary, the exit code and the use of memory.

## Working on it

Start at src/stages.stet, which sorts the rows on disk and then sweeps through each member's days. The main claim is on `Sweep.finish_member` in src/sweep.stet. src/rules.stet, src/history.stet and src/decimals.stet state the rules and the promises that follow from them, and src/proofs/ has the steps of the proofs.

`stet prove --thorough` checks the proofs, and `stet test --thorough --scripts` runs all the tests.
