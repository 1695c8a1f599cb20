# Notes

## Rules that always hold
1. On any day, I get the value that was recorded last, and none if it was withdrawn later. The order of the files and rows makes no difference to that.
2. If the most recent entries for a day disagree, or one ties with a withdrawal, I'm told, and neither is passed off as the value.
3. A member's periods never overlap, and cover exactly the days on which some entry has no later withdrawal. So a withdrawal never adds a day.
4. Two periods that touch never have the same values, as periods.csv shows them, rounded or not.
5. Every value, and every day on which a field is withdrawn, can be traced to a line of input that gives it, or gives the salary that it was rounded from. Every gap is listed.
6. If a member has withdrawals and no entry anywhere in the input, I'm told, and the exit code is 1.
7. `--round-salary N` moves a salary in periods.csv by at most half a unit in the Nth decimal place. It rounds nothing else, and has no effect on sources.csv or issues.csv.
8. I never get a result that looks whole and isn't. A bad row, an input that stops in the middle of a line, a full disk or a crash leaves one run's whole result, or no periods.csv.
9. A member or a membership that begins or ends with a no-break space, a zero-width space or a byte-order mark never reaches a result.
10. A row that was recorded more than 24 hours after the run began never gives a result, however it's written and wherever it stands.
11. Neither the result nor the refusal of an input depends on how much memory or how many cores the command had.
12. A run replaces or removes result files only in the folder that `--out` named when it began.
13. A result file gets no permission that the file it replaces lacked when the new result was ready. If it replaces none, it gets none that another result file there lacks.

## Other rules
- Only the most recent entries on a day can conflict, so a disagreement that a later correction or withdrawal covers isn't one.
- A period isn't split where only the source of a value changes.
- A correction or a withdrawal wins only on its own days, and only for its own field.
- The three fields are independent. A membership's value is just a label, and its end doesn't end the salary.
- A day that has a salary but no hours is in a period, with the hours listed as `missing`. Hours that were withdrawn aren't listed there, even if there were none to withdraw.
- Members are compared byte for byte, so `007` and `7` are two members, and so are `a1` and `A1`.
- Input needn't be UTF-8. The three invisible characters are known by their UTF-8 bytes in any input, so Latin-1's one-byte no-break space isn't refused.
- A `recorded` date with no time counts as 00:00 UTC, so it loses to a later time on the same day. Times are compared to the microsecond, and a leap second counts as the second after it.
- A row from the future that has another fault too is refused for that other fault.
- If equally recent entries agree, or the most recent are all withdrawals, the source is the first of them, in the order of the command line and then of the lines.
- A conflict names two of its entries: those whose values come first and last in byte order. A new row starts when either changes. A withdrawal's value is empty, so it comes first.
- A member with any entry is never `unmatched`, even if it's for another field or other days than the withdrawals, or is wholly withdrawn.
- An `unmatched` row spans any days between the member's withdrawals too, and names the first of them even if a later one overrules it.
- Two periods that touch are joined if the same fields are in conflict in both and the other values match, whatever the disputed values are.
- Blank lines are skipped, and so is a byte-order mark that starts a file. A file with only a header is fine, but an empty one is refused for having no header.
- If a last line has no newline, I'm told that the input may have been cut short, whatever else is wrong with that line. A bad row before it is still the one that's named.
- An input file that changes while it's being read stops the run, even if lines are only added. To sort a file that's still growing, copy it first. A change is known by the file's size and time, so one that keeps both isn't noticed. Moving or replacing the file may stop the run too.
- A file on standard input that's partly read or open for writing is watched from when the run begins, even if other inputs come first, since its position belongs to that version.
- If the `--out` folder is moved or its link is repointed during a run, the result still goes to that folder. Without `--temp`, the nameless files for sorting are made wherever the path then leads, and the run stops with exit code 2 if they can't be. That, or a crash, can leave an empty `tmp-…` file.
- If a result file is missing, the new one takes the group and ACL of the first that remains, and its owner if I'm root. If the two that remain differ in group, its group and everyone else get only what both give to everyone. If they differ in ACL, it's private.
- A result file that another user puts in the folder during a run can narrow the new result's permissions, but can't widen them.
- The result's three files can't be symbolic links, though the `--out` folder can.
- If the program finds a fault in its own sorting, or a temporary record that makes no sense, it stops with exit code 101 and keeps the old result.
- If the summary can't be printed, the exit code can be 101 too, though the new result has been saved.
