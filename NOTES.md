# Notes

## Open questions for the owner
None.

## Rules that must always hold
1. A pickup dated before its stope was fired is never added to any total.
2. A row goes to a stope only if it gives that stope's name, apart from case and surrounding spaces, or one of its aliases.
3. A return with the same contractor and week as one that was already counted adds nothing. Spellings that `--same` joins are one contractor.
4. The stope totals add up to exactly the accepted rows. With `--reconcile`, that's so of the Sheets and Pickups columns and the period's accepted rows, and each Booked total is the sum of its lines.
5. No tonnage goes missing unnoticed: each row of a counted return is either accepted or listed, and so is each of its sheets and logs. Each message that isn't counted is listed, except that with `--reconcile` one for another week is only tallied.
6. A message that can't be read, or is marked as deleted, adds nothing and doesn't use up its week, so a good copy can be counted later.
7. A row whose date column is outside its return's week never counts, even as a late report.
8. With `--reconcile`, no ore is booked twice: a return never books more than the larger of its Sheets and its Pickups.
9. A name that's on the left of a `--same` appears in no table and is never listed as missing, and a contractor that no `--same` names keeps its figures.
10. A return that was cut short never takes in the next one's ore.

README.md's known bugs break rule 5 in three ways: rows that pass for the same, a hidden message and a uuencoded log.

## Other rules that a user would notice
- The subject names the contractor and the week, and the sender's address plays no part. Two spellings, even `Acme` and `Acme (resent)`, are two contractors, unless `--same` joins them or they differ only in case, in how an accent is encoded, in invisible characters, in the quotes and dashes that README.md lists, or in the spacing between words and beside commas.
- An alias has to be written in the case that the register has.
- A return uses up its week even if it has no rows, or all of them are rejected, so a mended one is then listed as resent.
- A return's week is the first one after `Survey return:`, and if that's miswritten the return is refused, within the limits in README.md. Only a space or one of `, . ; : ! ? ( ) [ ] " '` may come straight after it, so `2026-W10/11` and `2026-W10”` are refused. A week before the first `Survey return:` plays no part.
- Messages are numbered from 1 in mailbox order, and rows as a spreadsheet numbers them. A mail program's own data in the first message is passed over, and has no number.
- A whole return is refused if its mail is damaged, if a file with `tonnage` or `pickup` in its name isn't CSV or lacks a column, or if a CSV file's name has neither word. README.md's exception for a `.pdf` holds even if the mail marks the PDF as CSV.
- Mail is damaged if its MIME is malformed. It has hidden damage if a nested part has no closing boundary, if a sheet's or a log's MIME header turns up inside the text or another file, or if a message that's just one file stops in mid-line.
- A refused message is listed with the first of these that's true of it: it's marked as deleted, its subject isn't a return's, its MIME is malformed, a file can't be read, it has no sheet or log, or it has hidden damage, in the order above. If its subject isn't encoded, it's shown without regard to the message's charset.
- A From line with the usual date, at the end of other words and above a header field, always begins a message. One that follows only `>`, has no usual date or is in `X-Mailbox-Line` needs a header with `From`, `Subject`, `Content-Type` or `X-Mozilla-Status` after it. Even then, it begins no message in these cases:
  - A later MIME boundary shows that the first message went on. A boundary belongs to the last header that named it.
  - It's inside a header, and none of those four fields is on both sides of it.
  - It follows `>`, and its mail has no MIME parts, sheet or log. But the last such line does begin one, if the message before it lacks its closing boundary or is just one file.
- An attachment with no name is listed as not read, unless it's marked as CSV. A picture in the message's text, such as a logo, is ignored. That's one that has a Content-ID, isn't marked as an attachment, and has neither `tonnage` nor `pickup` in its name. So a logo named pickup-truck.png refuses its return, as a log that isn't CSV. A return that's forwarded as an attached message isn't opened.
- A file that's attached twice to one return, with the same name and the same stopes, dates and tonnes in the same order, counts once, whatever is in its ignored columns, even a date. The first is the one that's judged. A resent return has "the same rows" by that rule too. Where README.md compares every cell of two files, `Truck no` and `truck_no` are one heading, but `tonnes` and `tonnage` are two, and so are `date` and `pickup date`. Equal rows are otherwise separate loads, and all count.
- A row is rejected by itself if it has the wrong number of cells, a date that can't be read, or tonnes that are negative or finer than a kilogram. Nothing is rounded. A pickup log's row needs a date.
- A row is listed once, with the first of these that's true of it: it's unreadable, it names no known stope, it's from before the firing, or it's dated outside the week.
- A row that's rejected for a date in an ignored column is listed with the earliest such date. For a stope that hasn't been fired, no date is early, so the row is listed as undated.
- An undated row is judged by its week's end, so it's rejected if the whole week was over before the stope was fired.
- A pickup on the day of firing counts. No row counts for a stope that hasn't been fired.
- Spaces around a cell aren't part of it, and blank rows are skipped. In headings and file names, case doesn't matter, and nor do spaces, hyphens or `_`, so `Pick-up` is `pickup`. A heading may end with a colon. `tonnage` also stands for `tonnes`, `pickup date` for `date`, and in the register `name` for `stope` and `firing date` for `fired`.
- One bad row refuses the whole register, as does a name or an alias that two stopes share, in any case.
- The tables are sorted by name, and have only the stopes and contractors that have accepted rows. A contractor that no `--same` names is spelled as in its first counted return.
- A period is written with no spaces, and its weeks as in a subject, so `2026-w10` will do. A tolerance is digits with at most one point, so `0.500`, `+2`, `1e1` and `2%` are refused.
- A return's sheets are compared as one, and so are its logs. The third table has its headings even if it has no lines.
- A line keeps its tolerance if it's only a sheet's row that's from before the firing, or if the log's early row is unreadable.
- A counted return with no rows isn't missing, and its contractor is expected for the next four weeks. Today's date plays no part, so a week that hasn't ended can be missed.
- A name in a `--same` is tidied as one in a subject is: it's shown with one space between words, and without invisible characters or commas at its ends. If nothing is left, it isn't a name. The same `--same` given twice is refused. One that starts with a dash is written as `--same=-Acme=Acme`.
