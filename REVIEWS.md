# Reviews

## 2027-01-07, of 0489bbd

I ran the built program on hand-made mail, with example/stopes.csv as the register. I tried the edges of weeks, tonnes, `--reconcile`, `--tolerance` and `--same`; charsets, line endings and nested or uuencoded attachments; text that resembles mail; the same file, return and mailbox twice; a return inside another; and saves that were cut short. 8,000 randomly damaged mailboxes gave no panic. A million rows took about 1 s, a 200 MB attachment 0.6 s, and 100,000 messages and stopes 2 s. I found no wrong sum, and no bug in `--same`.

### Bugs, worst first
The first three need unusual mail. Their inputs are made from example/spellings.mbox, which has Acme Ltd's return for W10, and then from line 17 Acme's for W11, with 50.5 t.

**1. After some cut saves, the next return is lost, or its ore goes to another contractor and week.**

    m=example/spellings.mbox
    { sed -n 1,7p $m; printf -- '--cut\n\n>'; sed -n '17,$p' $m; } > a.mbox
    { sed -n 1,13p $m; printf 'East 9,'; sed -n '17,$p' $m; } | sed 's/From office@.*/From - /' > b.mbox

In a.mbox, the save stops just after the `>` of a quoted line. In b.mbox it stops inside a row, and the From lines have no date. The program reads such a mailbox properly when it's whole.
- **Right:** message 1 is refused, and Acme has 50.500 t for W11. NOTES.md says that after a save stops in mid-line, "the later messages are read as usual".
- **Seen:** both give `1 counted, 0 resent, 0 refused`, with Acme's 50.5 t under Acme Ltd's W10 return. a.mbox lists nothing, and exits with 0.
- If the two messages have different MIME boundaries, the second is neither counted nor listed, against rule 5. With the first for W05 and the second for W10, `--reconcile 2026-W10` then says `0 counted, 0 resent, 0 refused, 1 for other weeks`, and exits with 0.
- The same happens if the From lines are a bare `From `, have just an address, or have a date like `Mon, 9 Mar 2026 08:00:00 +0000`.

**2. A return whose week is miswritten is booked in the week of a quoted subject.** Take the second message alone, with the subject `Survey return: Acme, 2026 W11 (was: Survey return: Acme, 2026-W10)`. An en dash, as in `2026–W11`, does the same.
- **Right:** it's refused, as it is with `2026-W9` there. NOTES.md says that the week is the first one after `Survey return:`, "and if that's miswritten the return is refused".
- **Seen:** `--reconcile 2026-W10` books its 50.500 t in W10, and exits with 0. If Acme's real W10 return came first, this one is called resent, and `--reconcile 2026-W11` only tallies it as another week's.

**3. Ordinary text gets a good return refused as damaged.**

    sed '7a --cut\n\nPeriod: From Mon Mar 2 06:00:00 2026 to Mon Mar 9 06:00:00 2026\nSite: North' example/spellings.mbox > c.mbox

- **Right:** two messages, both counted, and 150.500 t. The mail is whole and well formed.
- **Seen:** `1 counted, 0 resent, 2 refused`, and 50.500 t. Message 1 "ends before its closing boundary", and a message 2 that doesn't exist is refused for its empty subject, so later numbers are one too high. Sending the same mail again wouldn't help.
- The same happens with `Period: From 02-Mar-2026 06:00:00 +0800` above a `To:` line, and in an unencoded log with the row `S3,2026-03-05,40,08:00,From bay 2 Thu Mar 5 08:00:00 2026` above `S3,2026-03-05,40,09:00,`.

**4. Unreadable rows with different stopes and tonnes are called the same.** Take two logs that are both named pickups.csv, with the headings `stope,date,tonnes`. One has the row `South 3,05/03/2026,40`, and the other `North 12,05/03/2026,400`.
- **Right:** in one return, both rows are listed as unreadable, since neither file is a copy (rule 5). In two returns for one contractor and week, the second is resent, "but the rows differ".
- **Seen:** in one return, the second file "was attached again, and counted once", and its row is never listed. In two, the second is "already counted from message 1, with the same rows", so the engineer has no reason to open the correction.
- Any two rows with the wrong number of cells are also "the same", such as `South 3,1,250` and `North 12,2,750` on a sheet.

### For the owner to decide
README.md or NOTES.md names each of these gaps. I tried them all, and each could hurt.

These give a wrong figure, with no warning and exit 0:
- **Early ore counts if its date is written another way.** North 12 was fired on 2026-03-04. On a sheet, `2026-03-02 08:00` or `2/3/26` under `Date hauled` is accepted. So is `2026-03-02` there, if the sheet also has a blank `date` column.
- **Last week's sheet is booked again** if its dates are under a heading such as `Date hauled`, or if it has none. One row of 100 t dated 2026-03-05 was booked in both W10 and W11.
- **A resent return counts twice under a slightly different name,** such as `O'Brien` and `O’Brien`, or with the subject `Survey return: Acme, week 10, 2026-W10`. `--same` only helps once someone has noticed.
- **A copy that was saved again counts twice.** tonnage.csv with `100` and `tonnage (1).csv` with `100.0` booked 200 t.
- **Ditto marks lose rows.** With `"` as the last cell of two rows running, the second row's tonnes vanish.
- **A message that's just one file can be cut inside a figure,** if the mail program ends the line before it saves more. `1250` was counted as 12 t.
- **A pasted photo of a log isn't mentioned,** and the sheet is booked as `sheet only`.

These are listed, with exit 1, but the totals are still wrong:
- **A return with no usable row uses up its week.** After a log whose dates are like `05/03/2026`, or a file with only headings, the mended return is resent and adds nothing. A return in Gmail's Trash also beats its correction.
- **A correction to a date under another heading is reported as having "the same rows",** even where it moves a rejected row to after the firing.
- **`--same` drops one of two returns for a week,** even for different stopes: 600 t without the option, and 100 t with it. This is the open question in NOTES.md.
- **Two trucks' logs count once** if the files have the same name and differ only in the truck.
- **Without `--reconcile`, an undated sheet still counts ore that its own log shows to be early.** The log's 100 t is rejected, and the sheet's 100 t is in the total.
- **A logo named pickup-truck.png refuses the whole return.** NOTES.md says both that a logo is ignored and that such a name refuses it.
