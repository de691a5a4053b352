# Notes

## Open questions for the owner
1. **Do a tonnage sheet and a pickup log describe the same ore?** The spec adds every accepted row, so both are added. If the sheet only sums up the log, the totals are doubled. The report shows the two apart as well as together, so either figure can be read off.
2. **How does a return say whose it is, and for which week?** The spec doesn't say. Both come from the subject, and not from the sender's address, so that a copy which a colleague resends or forwards is still recognized. A contractor who writes its name in two ways, even as `Acme` and `Acme (resent)`, counts as two contractors, unless they differ only in case, in how an accent is encoded, in invisible characters, or in the spacing between words and beside commas.
3. **Should an alias match in any case?** The spec folds case for a stope's name but not for its aliases, so an alias has to be written as the register has it.
4. **Should a corrected return replace the first?** The spec says that it adds nothing, so it doesn't. The report says when a resent return's rows differ. To count it, delete the first from the mailbox.
5. **Can a row with no date be too early?** The spec only speaks of dated pickups. An undated tonnage row is rejected too if the return's whole week was over before the stope was fired.
9. **Should a return wait until all its files can be read?** One with an unreadable `loads.xlsx`, or a file that has lost its name, is counted without it and uses up its week, and the file is listed.
10. **Does anyone paste a photo of a log into a message's text?** It can't be told from a logo, so it's ignored with no warning. Every picture could be listed, and then most reports would exit with 1.

## Rules that must always hold
1. A pickup dated before its stope was fired is never added to any total.
2. A row goes to a stope only if it gives that stope's name, apart from case and surrounding spaces, or one of its aliases.
3. A return with the same contractor and week as one that was already counted adds nothing.
4. The stope totals add up to exactly the accepted rows.
5. No tonnage goes missing unnoticed: each row of a counted return is either accepted or listed, and each message that isn't counted is listed.
6. A return that can't be read adds nothing, and doesn't stop a good copy from being counted later.
7. A row whose date column is outside its return's week never counts, even as a late report.

## Other rules that a user would notice
- Of several returns for one contractor and week, the first readable one in the mailbox is counted, even if it has no rows or all of them are rejected.
- A return's week is the first one after `Survey return:`, and if that's miswritten the return is refused. Punctuation may follow it, but not a `/` or a `-`, as in `2026-W10/11`.
- Messages are numbered from 1 in mailbox order, and rows as a spreadsheet numbers them. A message that's marked as deleted is refused, but Gmail's Trash label and Thunderbird's mark for IMAP aren't read. A mail program's own data in the first message is passed over, and has no number.
- If a save stopped in mid-line and more mail was saved after it, the later messages are read as usual.
- A whole return is refused if its mail is damaged, if a file with `tonnage` or `pickup` in its name isn't CSV or lacks a column, or if a CSV file's name has neither word. A name with both is a pickup log's. The exception is a `.pdf` beside a readable CSV file of its kind, whatever type the mail gives it.
- Mail is also damaged if a nested part has no closing boundary, if a message that's just one file stops in mid-line, or if a sheet's or a log's MIME header turns up inside the text or another file.
- Other attachments are listed as not read, and so is one with no name unless it's marked as CSV. The rest of that return is counted. A picture in the message's text, such as a logo, is ignored. That's one with a Content-ID that isn't marked as an attachment. A return that's forwarded as an attached message isn't opened.
- A file that's attached twice to one return, with the same name and the same stopes, dates and tonnes in the same order, counts once, whatever is in its ignored columns. Under another name, it's a copy only if every cell is the same, as README.md says. Equal rows are otherwise separate loads, and all count.
- A row is rejected by itself if it has the wrong number of cells, a date that can't be read, or tonnes that are negative or finer than a kilogram. Nothing is rounded. A pickup log's row needs a date.
- A row is listed once, with the first of these that's true of it: it's unreadable, it names no known stope, it's from before the firing, or it's dated outside the week.
- A row that's rejected for a date in an ignored column is listed with the earliest such date. For a stope that hasn't been fired, no date is early, so the row is listed as undated.
- Ignored columns play no part in whether a resent return has "the same rows", even if they hold dates.
- A pickup on the day of firing counts. No row counts for a stope that hasn't been fired.
- Spaces around a cell aren't part of it, and blank rows are skipped. In headings and file names, case doesn't matter, and nor do spaces, hyphens or `_`, so `Pick-up` is `pickup`. A heading may end with a colon. `tonnage` also stands for `tonnes`, `pickup date` for `date`, and in the register `name` for `stope` and `firing date` for `fired`.
- One bad row refuses the whole register, as does a name or an alias that two stopes share, in any case.
- The tables are sorted by name, and have only the stopes and contractors that have accepted rows. A contractor is spelled as in its first counted return.
