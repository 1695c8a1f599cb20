# Notes

## Rules that always hold
1. On any day, I get the value that was recorded last, and none if it was withdrawn later. The order of the files and rows makes no difference to that.
2. If the most recent entries for a day disagree, or one ties with a withdrawal, I'm told, and neither is passed off as the value.
3. A member's periods never overlap, and cover exactly the days on which some entry has no later withdrawal. So a withdrawal never adds a day.
4. Two periods that touch never have the same values, as periods.csv shows them, rounded or not.
5. Every value, and every day on which a field is withdrawn, can be traced to a line of input that gives it, or gives the salary that it was rounded from. Every gap is listed.
6. If a member has withdrawals and no entry anywhere in the input, I'm told, and the exit code is 1.
7. `--round-salary N` moves a salary in periods.csv by at most half a unit in the Nth decimal place. It rounds nothing else, and has no effect on sources.csv or issues.csv.
8. I never get a result that looks whole and isn't. A bad row, an input that stops in the middle of a line, a full disk or a crash leaves one run's whole result, or no periods.csv.
9. A member or a membership that begins or ends with a no-break space, a zero-width space or a byte-order mark never reaches a result.
10. A row that was recorded more than 24 hours after the run began never gives a result, however it's written and wherever it stands.
11. Neither the result nor the refusal of an input depends on how much memory or how many cores the command had.
12. A run replaces or removes result files only in the folder that `--out` named when it began.
13. A result file gets no permission that the file it replaces lacked when the new result was ready. If it replaces none, it gets none that another result file there lacks.

## Other rules

### Periods and issues
- The three fields are independent. A membership's value is just a label, and its end doesn't end the salary.
- A correction or a withdrawal wins only on its own days, and only for its own field. Where it ends, what it covered holds again, even if that's a withdrawal.
- Only the most recent entries on a day can conflict, so a disagreement that a later correction or withdrawal covers isn't one.
- A period isn't split where only the source of a value changes.
- Two periods that touch are joined if the same fields are in conflict in both and the other values match, whatever the disputed values are.
- A withdrawn stretch has a row in sources.csv with an empty value, and isn't `missing`, even if there was nothing to withdraw.
- If equally recent entries agree, or the most recent are all withdrawals, the source is the first of them, in the order of the command line and then of the lines.
- A conflict names two of its entries: those whose values come first and last in byte order, where `10000` comes before `9000`. A new row starts when either changes. A withdrawal's value is empty, so it comes first.
- A member with any entry is never `unmatched`, even if it's for another field or other days than the withdrawals, or is wholly withdrawn.
- An `unmatched` row runs from the member's first withdrawn day to the last, and names the first withdrawal even if a later one overrules it.
- Rows are in byte order of member, as it's written in the CSV, and then in order of their last day.
- `40` and `40.00` are the same number, and no zeros end a fraction in the result. A salary is rounded once, as it was entered, so at two places 1.0049999 becomes `1`.
- The summary's `withdrawn values` are the rows of sources.csv with an empty value. That count and `unmatched members` are each left out if they're zero.

### Input
- Members are compared byte for byte, so `007` and `7` are two members, and so are `a1` and `A1`. Nothing is trimmed, and look-alikes that rule 9 doesn't name are different members.
- Input needn't be UTF-8. The control characters that are refused are ASCII's. The three invisible characters are known by their UTF-8 bytes in any input, so Latin-1's one-byte no-break space isn't refused.
- A member or a value is never empty, and quotes don't make a bad one pass.
- Lines end in LF or CR LF. Blank lines are skipped, and so is a byte-order mark that starts a file. A file with only a header is fine, but an empty one is refused for having no header.
- If a last line has no newline, I'm told that the input may have been cut short, whatever else is wrong with that line. A bad row before it is still the one that's named.
- Times are compared to the microsecond, and a leap second counts as the second after it.
- The 24 hours go by the machine's clock, and exactly 24 passes. `from` and `to` may lie in the future. A row from the future that has another fault too is refused for that other fault.
- Adding lines to an input counts as changing it, so copy a file that's still growing. A change is known by the file's size and time, so one that keeps both isn't noticed. Moving or replacing the file may stop the run too.
- A file on standard input is read from where it stands, and its lines are numbered from there. If it's partly read or open for writing, it's watched from when the run begins, even if other inputs come first. That needs /dev/stdin, so on Linux without /proc a change to it isn't noticed.

### Saving
- If the `--out` folder is moved or its link is repointed during a run, the result still goes to that folder. Without `--temp`, the nameless files for sorting are made wherever the path then leads, and the run stops with exit code 2 if they can't be. That can leave an empty `tmp-…` file too.
- The result's three files can't be symbolic links, though the `--out` folder can.
- The hidden files are private until the new result is ready.
- A `chmod` during a run is kept. If it can't be, the run exits with 2 and the old result stays. One that comes while the three files are getting their names can be lost.
- A result file that replaces none gets no permission that the umask forbids. In a folder with none of the three, they get the permissions of any new file.
- If a result file is missing, the new one takes the group and ACL of the first that remains, and its owner if I'm root. If the two that remain differ in group, its group and everyone else get only what both give to everyone. If they differ in ACL, it's private.
- A result file that another user puts in the folder during a run can narrow the new result's permissions, but can't widen them.
- If the program finds a fault in its own sorting, or a temporary record that makes no sense, it stops with exit code 101 and keeps the old result.
- If the summary can't be printed, the exit code can be 101 too, though the new result has been saved.

### Memory and disk
- A `--memory` under 4M counts as 4M, and a run uses less than it's allowed where that's as fast.
- Beyond `--memory` and its 32 MB, a run needs room for the most entries that a member has in force on one day, any very long lines or file names, and a list of the sorted runs. With four cores, that list takes about 1 KB for each file, and 3 MB for each GB of input at 4M, or a tenth of that at 40M.
- With four cores and the default memory, sorting takes up to twice its usual room once the input is over about 200 GB or 3,000 files.
