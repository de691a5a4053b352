# Reviews

## 2027-01-07, of 0489bbd

I ran the built program on hand-made mail, with example/stopes.csv as the register. I tried the edges of weeks, tonnes, `--reconcile`, `--tolerance` and `--same`; charsets, line endings and nested or uuencoded attachments; text that resembles mail; the same file, return and mailbox twice; a return inside another; and saves that were cut short. 8,000 randomly damaged mailboxes gave no panic. A million rows took about 1 s, a 200 MB attachment 0.6 s, and 100,000 messages and stopes 2 s. I found no wrong sum, and no bug in `--same`.

### Bugs, worst first
Those that have been mended are taken out, and the rest keep their numbers. Bug 3 needs unusual mail. Its input is made from example/spellings.mbox, which has Acme Ltd's return for W10, and then from line 17 Acme's for W11, with 50.5 t.

**3. Ordinary text gets a good return refused as damaged.**

    sed '7a --cut\n\nPeriod: From Mon Mar 2 06:00:00 2026 to Mon Mar 9 06:00:00 2026\nSite: North' example/spellings.mbox > c.mbox

- **Right:** two messages, both counted, and 150.500 t. The mail is whole and well formed.
- **Seen:** `1 counted, 0 resent, 2 refused`, and 50.500 t. Message 1 "ends before its closing boundary", and a message 2 that doesn't exist is refused for its empty subject, so later numbers are one too high. Sending the same mail again wouldn't help.
- The same happens with `Period: From 02-Mar-2026 06:00:00 +0800` above a `To:` line, and in an unencoded log with the row `S3,2026-03-05,40,08:00,From bay 2 Thu Mar 5 08:00:00 2026` above `S3,2026-03-05,40,09:00,`.

**4. Unreadable rows with different stopes and tonnes are called the same.** Take two logs that are both named pickups.csv, with the headings `stope,date,tonnes`. One has the row `South 3,05/03/2026,40`, and the other `North 12,05/03/2026,400`.
- **Right:** in one return, both rows are listed as unreadable, since neither file is a copy (rule 5). In two returns for one contractor and week, the second is resent, "but the rows differ".
- **Seen:** in one return, the second file "was attached again, and counted once", and its row is never listed. In two, the second is "already counted from message 1, with the same rows", so the engineer has no reason to open the correction.
- Any two rows with the wrong number of cells are also "the same", such as `South 3,1,250` and `North 12,2,750` on a sheet.

### For the owner to decide
README.md or NOTES.md names each of these gaps. I tried them all, and each could hurt.

These give a wrong figure, with no warning and exit 0:
- **Early ore counts if its date is written another way.** North 12 was fired on 2026-03-04. On a sheet, `2026-03-02 08:00` or `2/3/26` under `Date hauled` is accepted. So is `2026-03-02` there, if the sheet also has a blank `date` column.
- **Last week's sheet is booked again** if its dates are under a heading such as `Date hauled`, or if it has none. One row of 100 t dated 2026-03-05 was booked in both W10 and W11.
- **A resent return counts twice under a slightly different name,** as with the subject `Survey return: Acme, week 10, 2026-W10`. `--same` only helps once someone has noticed.
- **A copy that was saved again counts twice.** tonnage.csv with `100` and `tonnage (1).csv` with `100.0` booked 200 t.
- **Ditto marks lose rows.** With `"` as the last cell of two rows running, the second row's tonnes vanish.
- **A message that's just one file can be cut inside a figure,** if the mail program ends the line before it saves more. `1250` was counted as 12 t.
- **A pasted photo of a log isn't mentioned,** and the sheet is booked as `sheet only`.

These are listed, with exit 1, but the totals are still wrong:
- **A return with no usable row uses up its week.** After a log whose dates are like `05/03/2026`, or a file with only headings, the mended return is resent and adds nothing.
- **A correction to a date under another heading is reported as having "the same rows",** even where it moves a rejected row to after the firing.
- **Two trucks' logs count once** if the files have the same name and differ only in the truck.
- **Without `--reconcile`, an undated sheet still counts ore that its own log shows to be early.** The log's 100 t is rejected, and the sheet's 100 t is in the total.
- **A logo named pickup-truck.png refuses the whole return.** NOTES.md says both that a logo is ignored and that such a name refuses it.

## 2027-01-07, of 15ab71f

The code hasn't changed since the review above, so its bugs are still open, and I looked elsewhere. I tried odd file names, wrong charsets and byte-order marks, signed mail, the headers that mail programs add, a save that's cut at each byte and then repeated, links and pipes, repeated options, and the ends of the calendar. I also compared 1,500 month ends, on mail from Python's `email` and `mailbox`, with a model of my own. All their lines and missing returns agreed. Sheets with 16,384 columns or a million blank rows took under 1 s, and nothing panicked.

### Bugs, worst first
They're numbered on from those above. Bugs 6, 7, 8 and 10 need unusual mail. The register is example/stopes.csv, and the inputs are made from these:

    m=example/spellings.mbox
    with() { sed -n 1,14p $m; printf -- '--cut\n'; cat; printf -- '--cut--\n'; }
    log() { printf 'stope,date,tonnes\nSouth 3,2026-03-05,%s\n' $1; }

`with` adds one part to Acme Ltd's W10 return, whose sheet has 100 t from South 3. The sheet also has a row for the unknown East 9. `sed /East/d` takes that out, so that the exit code can be 0.

**6. A wrong `Content-Length` header can hide a plain-text message that follows it.** It has to reach just to the end of that message, by chance or because the sender guessed its size.

    { sed -n 1,15p $m; printf '\nFrom - \nSubject: Lunch\n\nToday?\n'; } > two.mbox
    sed "4a Content-Length: $(sed -n '8,$p' two.mbox | wc -c)" two.mbox > c.mbox

- **Right:** message 2 is listed as refused (rule 5).
- **Seen:** `1 counted, 0 resent, 0 refused`. A message that has a sheet or a log is no longer hidden.

**7. A uuencoded log is neither read nor listed if the text around it is encoded.**

    { printf 'Content-Transfer-Encoding: base64\n\n'
      log 40 | python3 -c 'import sys, binascii; print("begin 644 pickups.csv\n" + binascii.b2a_uu(sys.stdin.buffer.read()).decode() + "`\nend")' | base64
    } | with | sed /East/d > d.mbox

- **Right:** `--reconcile 2026-W10` says `differs`, and books 40 t, as it does if the same text isn't encoded. At the least, the log is listed (rule 5).
- **Seen:** 100 t is booked as `sheet only`, with nothing listed and exit 0. Quoted-printable text does the same.

**8. A return that nobody deleted is refused as deleted.**

    sed '4a X-Status: Delivered' $m > e.mbox

- **Right:** both returns count, for 150.500 t. That header is a word from a sender or a gateway, and not a mail program's `X-Status: D`.
- **Seen:** message 1 is refused because "it's marked as deleted", and the total is 50.500 t. `X-Status: SCANNED` does the same.

**9. Much punctuation after the week gets a return refused.** Take the subject `Fwd: “Survey return: Acme, 2026-W10”`.
- **Right:** it's counted, as it is with straight quotes. NOTES.md says that "punctuation may follow" the week, except for `/` and `-`.
- **Seen:** it's refused because "the subject isn't like" a return's. So is a week that's followed by `’`, `…`, `*`, `>` or `。`.

**10. A sheet that's sent from a Mac as AppleDouble gets its return refused.** That's a `multipart/appledouble` (RFC 1740) with an `application/applefile` part of Finder data and then a good `text/csv` part, both named tonnage.csv.
- **Right:** the sheet is counted. The sender attached one file, and it has its columns.
- **Seen:** the return is refused, with `tonnage.csv: there's no "stope" column`.

### For the owner to decide
These aren't in the list above. I tried them all. README.md or NOTES.md names or allows each, except the repeated option.

These give no warning, and exit 0:
- **A log with only headings leaves its sheet unchecked.** The sheet's 100 t is booked as `sheet only`, though the log shows no pickups.
- **A subject with two weeks is booked in the first.** `2026-W10 / 2026-W11`, `2026-W10 & 2026-W11` and `2026-W10..2026-W11` put all of an undated sheet in W10, though `2026-W10/11` is refused.
- **A contractor who's been silent for five weeks isn't missed.** With only a W05 return, `--reconcile 2026-W10` is clean.
- **Only the last `--reconcile` is used.** `--reconcile 2026-W10 --reconcile 2026-W11` leaves W10 out, though `--same` may be repeated. The first line does show the weeks.

These are listed, with exit 1, but the totals may be wrong:
- **A log that's mailed separately never counts.** It's listed as resent, and the sheet is booked unchecked. So it is if the log first came in loads.zip, and the whole return is then sent again.
- **Which return counts depends on how the mailbox was saved.** If the newest is first, the later return counts, and the original is called resent.
- **Deleting a signed PDF in Thunderbird refuses a good return as damaged,** so a month end that's run again loses that ore. The note that's left in place of tonnage.pdf quotes its MIME header. I wrote that note by hand. An unencoded old return that's attached as `application/octet-stream` does the same.
- **A PDF needn't be a copy of anything.** With `tonnage north.csv` and `tonnage south.pdf`, only the north counts, and the week is used up.
- **Early ore is booked if the log writes its alias in another case.** A sheet with 5,000 t, and a log with 4,900 t and an early 100 t from `n12`, `agrees` and books 5,000 t.
- **A `Drilled` column rejects an undated sheet's good rows,** since a stope is drilled before it's fired.
