# Notes

## Open questions
SPEC.md is a brief, so the formats in README.md are our own. These choices change the figures, and the owner should confirm them.

- **What does a day with a conflict hold?** No value. The period names the field as in conflict, and the command exits with 1. Picking a side would put a guess in a pension.
- **Is a disagreement that a later correction covers still a conflict?** No. Only the most recent entries on a day can conflict.
- **Is a period split where only the source of a value changes?** No, since identical values are joined. So the sources have a file of their own.
- **Does a correction replace the whole entry that it corrects?** No. It wins only on its own days, and only for its own field. An entry can't be withdrawn, since the output has to cover every day that the input does.
- **Does the end of a membership end the salary?** No. The three fields are independent, and a membership's value is just a label.
- **Is a day that has a salary but no hours a gap?** It's covered, so it's in a period. The hours are listed as `missing`, and `gap` is kept for days with no entry at all.
- **May lines be added to an input during a run?** No, the run stops. It can't tell that from a file that's been overwritten by a longer one, and the last line could be half written. To sort a file that's still growing, copy it first.
- **Should an input's last line need a newline?** It doesn't, since CSV allows either. So a file or a pipe that was cut short inside its last cell can pass, and a salary of 52000 become 52. Requiring one would catch that, but not a cut between lines, which needs a count of rows from the sender.
- **Should a member with an invisible character be refused?** Only ASCII ones are. So `ann` with a no-break space after it, or a byte-order mark before it, is silently a second member. Refusing those means settling that the input is UTF-8.
- **Should the temporary files have checksums?** They have none, and nor has the result. If the disk changes a digit in one, the wrong salary is written with no warning. Checksums would cost some speed.
- **Do the start and end points have to be spilled apart?** We think not. One record has both, and is sorted by its start. The sweep gets the end points from the entries in force. This one changes no figure.

## Rules that always hold
1. On any day, I get the value that was recorded last, whatever order the files and rows came in.
2. If the most recent entries for a day disagree, I'm told, and neither is passed off as the value.
3. A member's periods never overlap, and cover exactly the days that the member's entries do.
4. Two periods that touch never have the same values.
5. Every value can be traced to a line of input that gives it, and every gap is listed.
6. The result doesn't depend on how much memory or how many cores the command had.
7. I never get a result that looks whole and isn't: a bad row, a full disk or a crash leaves the old result, or no periods.csv.

## Other rules
- Members are compared byte for byte, so `007` and `7` are two members, and so are `a1` and `A1`.
- A `recorded` date with no time counts as 00:00 UTC, so it loses to a later time on the same day. Times are compared to the microsecond, and a leap second counts as the second after it.
- If equally recent entries agree, the source is the first of them, in the order of the command line and then of the lines.
- A conflict names two of its entries: those whose values come first and last in byte order. A new row starts when either changes.
- Two periods that touch are joined if the same fields are in conflict in both and the other values match, whatever the disputed values are.
- Blank lines and a byte-order mark are skipped. A file with only a header is fine, but an empty one is refused.
- An input file that changes while it's being read stops the run, even if lines are only added. A change is known by the file's size and time, so one that keeps both isn't noticed. Moving or replacing the file may stop the run too.
- A run whose result would overwrite one of its inputs is refused. It can't tell that of a pipe, or of a standard input that's partly read or open for writing.
- The result's three files can't be symbolic links, though the `--out` folder can.
- If the program finds a fault in its own sorting, or a temporary record that makes no sense, it stops with exit code 101 and keeps the old result.
- If the summary can't be printed, the exit code can be 101 too, though the new result has been saved.
