# Reviews

Of the bugs below, only the second review's third, the visible `tmp-…` file, is still open. Of the points for the owner, a `recorded` date in the future is now refused, and the rest stay as they are.

## 2027-01-08, of f583e02

Two bugs, each of which needs something to change on disk during a run. None was found in the periods, withdrawals or rounding.

### What was tried
- About 2,000 generated inputs of up to 100,000 rows, against a model written for this review. All three files, their order and the exit code agreed. The inputs had ties, withdrawals, rounding with long carries, quoted and long names, shuffled columns, CR LF, offsets, years from 1 to 9999, and `--memory` from 0 to 1G.
- The rounding ticket's table, bad values of N, a file given twice, the result piped back in, links, odd file names, and pipes that stall for 200 seconds.
- Signals at several stages, a full disk, limits on files, and two runs into one folder. Each failure kept the old result.
- The 1.8 GB fund, 50,000 files, and members with a million nested or tied entries. None took over 15 seconds.

### Bugs
Both use the program that `stet build` makes, from the project's top.

**1. If `--out` comes to name another folder during a run, the run deletes that folder's periods.csv.** Here last month's result is reached through a link:

    tmp/main example/payroll.csv --out tmp/dec
    mkdir tmp/jan; ln -s jan tmp/current
    (cat example/payroll.csv; sleep 2) | tmp/main - --out tmp/current &
    sleep 1; ln -sfn dec tmp/current; wait $!; echo $?; ls tmp/dec

- Right: tmp/dec still has a whole result, whether the run saves its own or stops. README.md and rule 7 of NOTES.md allow a folder to lose periods.csv only in a failure or a crash.
- Seen: the usual summary and exit code 0. The new result is in tmp/jan, and **tmp/dec/periods.csv is gone**, with no warning.

It needs no pipe: the fund's plain files did the same. Nor does it need a link. Start a slow run with `--out res`, do `mv res res.old`, and let a second run finish into `res`. When the first run ends, the second's periods.csv is gone, though each has reported a saved result.

**2. A file on standard input that's rewritten during a run gives a mix of both versions, if a line of it was read first.** That's the usual way to skip an export's title:

    export_with() {
      echo 'Payroll export'; echo member,field,from,to,value,recorded
      seq -f "m%08.0f,salary,2020-01-01,,$1,2020-01-01" 3000000
    }
    export_with 11111 > tmp/in.csv; export_with 22222 > tmp/next.csv
    { read title; exec tmp/main - --out tmp/mixed; } < tmp/in.csv &
    sleep 0.05; kill -STOP $!; cp tmp/next.csv tmp/in.csv; kill -CONT $!
    wait $!; echo $?; cut -d, -f4 tmp/mixed/periods.csv | uniq -c

- Right: exit code 2 and no new result, as with a plain `- < file`. NOTES.md says "An input file that changes while it's being read stops the run". It excepts a partly read standard input only from another rule, about overwriting an input.
- Seen: exit code 0, with 547,527 members on the old salary and 2,452,473 on the new one, which neither file says. The split varies.

The pause only steadies the timing, and a rewrite in place did it with none. `- <> file` does the same.

### For the owner to decide
README.md or NOTES.md allows each of these. Each was tried, and can hurt with exit code 0.
- **A withdrawal with only a date loses to that morning's entry.** With a salary recorded `2021-07-05T09:00:00Z` and a leaver's withdrawal recorded `2021-07-05`, the salary goes on for ever and nothing flags it. Should that be a conflict?
- **A member who's mistyped twice isn't `unmatched`.** If a leaver's file withdraws the salary of `anm` and also makes `anm` deferred, Ann stays paid and nothing flags it. Should a withdrawal that takes nothing away be listed?
- **Other look-alikes make a second member.** A correction for `ann` with U+202F or Latin-1's no-break space after it, or U+200E before it, leaves Ann's old salary.
- **A rewrite that keeps a file's size and time isn't noticed.** `cp -p` of such a file during a run gave a mix of old and new salaries.
- **A piped input can be overwritten.** `cat out/sources.csv | lineup - --out out` replaces an input of that name with the result.

Three more behave as the owner has already accepted: an input that's cut between lines passes, a digit that's changed in a temporary file reaches periods.csv (50000 became 90000), and a summary that can't be printed gives exit code 101.

## 2027-01-08, a second review, of 1384c98

Three more bugs. The first can expose salaries, and the others are small. None was found in what the three files say. The code hasn't changed since the review above, so its two bugs are still open.

### What was tried
- 100,000 rows, most with a byte or two changed, against a reader written for this review. Both accepted and refused the same rows. Most `recorded` times were also checked by a tie, or by a rival one microsecond older. The rows had leap seconds, offsets, year 0, and cells of around 16, 32 and 255 bytes.
- A kill, and an error, at nearly every system call of a run (628 cases), each followed by a second run. A periods.csv was never cut short, or beside another run's files.
- A 9 GB input of 137 million rows, as a file, a pipe and a redirect, and a line number over 2^32. The fund, uncached and on one to four cores. The results agreed.
- Nine inputs of 1.5 million rows, such as UUIDs, names that begin with one another, and one member for all rows. Each gave the same result at three memory settings, within 3 seconds.
- Named pipes, `<(…)`, a socket that's reset, a terminal, a deleted file, closed streams, 40 runs that share `--temp`, the ways to spell a path, and the result's permissions.

### Bugs
These run from the project's top after `stet build`, with a umask of 022.

**1. A private result can become readable by everyone.** Stop a run near its end, and run it again:

    { echo member,field,from,to,value,recorded
      seq -f m%08.0f,salary,2020-01-01,,50000,2020-01-01 3000000; } > tmp/in.csv
    tmp/main tmp/in.csv --out tmp/res; chmod 600 tmp/res/*
    tmp/main tmp/in.csv --out tmp/res &
    while [ -e tmp/res/periods.csv ] && kill -0 $!; do :; done; kill $!; wait
    tmp/main tmp/in.csv --out tmp/res; ls -l tmp/res

- Right: all three files still have mode 600, as they do after an ordinary run. No document mentions permissions, but this file has every member's salary, and its owner had made it private.
- Seen: **periods.csv has mode 644**, with no warning. The other two keep 600.

The loop only steadies the timing. Of 20 interrupts (Ctrl-C) spread evenly over the fund's run, the last three did it. So did a disk error at that stage.

A `chmod` during a run is lost too, with no failure at all. This exits with 0, and leaves all three files at 644:

    tmp/main example/payroll.csv --out tmp/pay
    (cat example/payroll.csv; sleep 2) | tmp/main - --out tmp/pay &
    sleep 1; chmod 600 tmp/pay/*; wait; ls -l tmp/pay

**2. An `--out` that ends in `/.` is refused.** A script's `"$base/$sub"` gives that when `sub` is `.`.

    mkdir tmp/dot; tmp/main example/payroll.csv --out tmp/dot/.

- Right: a result in tmp/dot, which that path names. `--out .`, `--out res/./` and `--temp res/.` all work.
- Seen: exit code 2, and `lineup: (an invalid path, such as one with a name that's empty, . or .., or contains a slash): the path or the operation is invalid`. That names neither the option nor the path.

**3. A crash can leave a visible file that the next run doesn't remove.** The moment is short, so this uses strace to hit it:

    strace -f -o /dev/null -e inject=unlinkat:signal=KILL tmp/main example/payroll.csv --out tmp/left
    tmp/main example/payroll.csv --out tmp/left; ls tmp/left

- Right: just the three files. README.md says that a crash may leave "hidden files, which the next run removes".
- Seen: an empty file too, with a name such as `tmp-1160429906-3675447524-2268655781-1664836012`.

### For the owner to decide
Each of these was tried, and could be what's wanted.
- **A `recorded` date in the future beats every correction.** A salary recorded `2201-01-01`, mistyped for 2021, outlasts a leaver's withdrawal of 2022. The exit code is 0, and nothing flags it. Should it be listed?
- **A correction with only a date can lose to an entry of the day before.** 52000 recorded `2021-07-06` loses to 50000 recorded `2021-07-05T17:30:00-07:00`, with exit code 0. So the first review's question about dates isn't only about one day.
- **An interrupt late in a run costs the old result.** README.md allows that, but it isn't rare: three of the 20 interrupts above left no periods.csv.
- **Only the last of a repeated option is read.** `--round-salary 10 --round-salary 2` succeeds, though 10 alone is refused.
- **An input whose lines all end in CR is held in memory whole.** The fund in that form took 5.3 GB with `--memory 64M`. It was then refused with the advice that "it only needs a newline added at its end".
- **Sorting can take more room than README.md says.** With UUIDs for members it took 0.9 times the input's size, not two thirds. With `--memory 4M` it took 1.8 times, on only 500,000 rows.
