# Notes

## Open questions
None.

## Rules that always hold
1. On any day, I get the value that was recorded last, whatever order the files and rows came in.
2. If the most recent entries for a day disagree, I'm told, and neither is passed off as the value.
3. A member's periods never overlap, and cover exactly the days that the member's entries do.
4. Two periods that touch never have the same values.
5. Every value can be traced to a line of input that gives it, and every gap is listed.
6. The result doesn't depend on how much memory or how many cores the command had.
7. I never get a result that looks whole and isn't: a bad row, a full disk or a crash leaves the old result, or no periods.csv.
8. An input that stops in the middle of a line never gives a result, whatever its size and whatever memory the run has.
9. A member or a membership that begins or ends with a no-break space, a zero-width space or a byte-order mark never reaches a result.

## Other rules
- A day with a conflict has no value for that field, since picking a side would put a guess in a pension.
- Only the most recent entries on a day can conflict, so a disagreement that a later correction covers isn't one.
- A period isn't split where only the source of a value changes.
- A correction wins only on its own days, and only for its own field. An entry can't be withdrawn.
- The three fields are independent. A membership's value is just a label, and its end doesn't end the salary.
- A day that has a salary but no hours is in a period, with the hours listed as `missing`. Only a day with no entry at all is a `gap`.
- Members are compared byte for byte, so `007` and `7` are two members, and so are `a1` and `A1`.
- Input needn't be UTF-8. The three invisible characters are known by their UTF-8 bytes in any input, so Latin-1's one-byte no-break space isn't refused.
- A `recorded` date with no time counts as 00:00 UTC, so it loses to a later time on the same day. Times are compared to the microsecond, and a leap second counts as the second after it.
- If equally recent entries agree, the source is the first of them, in the order of the command line and then of the lines.
- A conflict names two of its entries: those whose values come first and last in byte order. A new row starts when either changes.
- Two periods that touch are joined if the same fields are in conflict in both and the other values match, whatever the disputed values are.
- Blank lines are skipped, and so is a byte-order mark that starts a file. A file with only a header is fine, but an empty one is refused for having no header.
- If a last line has no newline, I'm told that the input may have been cut short, whatever else is wrong with that line. A bad row before it is still the one that's named.
- An input file that changes while it's being read stops the run, even if lines are only added. To sort a file that's still growing, copy it first. A change is known by the file's size and time, so one that keeps both isn't noticed. Moving or replacing the file may stop the run too.
- A run whose result would overwrite one of its inputs is refused. It can't tell that of a pipe, or of a standard input that's partly read or open for writing.
- The result's three files can't be symbolic links, though the `--out` folder can.
- If the program finds a fault in its own sorting, or a temporary record that makes no sense, it stops with exit code 101 and keeps the old result.
- If the summary can't be printed, the exit code can be 101 too, though the new result has been saved.
