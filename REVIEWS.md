# Reviews

## 2027-01-08, of f583e02

Two bugs, each of which needs something to change on disk during a run. None was found in the periods, withdrawals or rounding.

### What was tried
- About 2,000 generated inputs of up to 100,000 rows, against a model written for this review. All three files, their order and the exit code agreed. The inputs had ties, withdrawals, rounding with long carries, quoted and long names, shuffled columns, CR LF, offsets, years from 1 to 9999, and `--memory` from 0 to 1G.
- The rounding ticket's table, bad values of N, a file given twice, the result piped back in, links, odd file names, and pipes that stall for 200 seconds.
- Signals at several stages, a full disk, limits on files, and two runs into one folder. Each failure kept the old result.
- The 1.8 GB fund, 50,000 files, and members with a million nested or tied entries. None took over 15 seconds.

### Bugs
Both use the program that `stet build` makes, from the project's top.

**1. If `--out` comes to name another folder during a run, the run deletes that folder's periods.csv.** Here last month's result is reached through a link:

    tmp/main example/payroll.csv --out tmp/dec
    mkdir tmp/jan; ln -s jan tmp/current
    (cat example/payroll.csv; sleep 2) | tmp/main - --out tmp/current &
    sleep 1; ln -sfn dec tmp/current; wait $!; echo $?; ls tmp/dec

- Right: tmp/dec still has a whole result, whether the run saves its own or stops. README.md and rule 7 of NOTES.md allow a folder to lose periods.csv only in a failure or a crash.
- Seen: the usual summary and exit code 0. The new result is in tmp/jan, and **tmp/dec/periods.csv is gone**, with no warning.

It needs no pipe: the fund's plain files did the same. Nor does it need a link. Start a slow run with `--out res`, do `mv res res.old`, and let a second run finish into `res`. When the first run ends, the second's periods.csv is gone, though each has reported a saved result.

**2. A file on standard input that's rewritten during a run gives a mix of both versions, if a line of it was read first.** That's the usual way to skip an export's title:

    export_with() {
      echo 'Payroll export'; echo member,field,from,to,value,recorded
      seq -f "m%08.0f,salary,2020-01-01,,$1,2020-01-01" 3000000
    }
    export_with 11111 > tmp/in.csv; export_with 22222 > tmp/next.csv
    { read title; exec tmp/main - --out tmp/mixed; } < tmp/in.csv &
    sleep 0.05; kill -STOP $!; cp tmp/next.csv tmp/in.csv; kill -CONT $!
    wait $!; echo $?; cut -d, -f4 tmp/mixed/periods.csv | uniq -c

- Right: exit code 2 and no new result, as with a plain `- < file`. NOTES.md says "An input file that changes while it's being read stops the run". It excepts a partly read standard input only from another rule, about overwriting an input.
- Seen: exit code 0, with 547,527 members on the old salary and 2,452,473 on the new one, which neither file says. The split varies.

The pause only steadies the timing, and a rewrite in place did it with none. `- <> file` does the same.

### For the owner to decide
README.md or NOTES.md allows each of these. Each was tried, and can hurt with exit code 0.
- **A withdrawal with only a date loses to that morning's entry.** With a salary recorded `2021-07-05T09:00:00Z` and a leaver's withdrawal recorded `2021-07-05`, the salary goes on for ever and nothing flags it. Should that be a conflict?
- **A member who's mistyped twice isn't `unmatched`.** If a leaver's file withdraws the salary of `anm` and also makes `anm` deferred, Ann stays paid and nothing flags it. Should a withdrawal that takes nothing away be listed?
- **Other look-alikes make a second member.** A correction for `ann` with U+202F or Latin-1's no-break space after it, or U+200E before it, leaves Ann's old salary.
- **A rewrite that keeps a file's size and time isn't noticed.** `cp -p` of such a file during a run gave a mix of old and new salaries.
- **A piped input can be overwritten.** `cat out/sources.csv | lineup - --out out` replaces an input of that name with the result.

Three more behave as the owner has already accepted: an input that's cut between lines passes, a digit that's changed in a temporary file reaches periods.csv (50000 became 90000), and a summary that can't be printed gives exit code 101.
