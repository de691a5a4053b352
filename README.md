# survey-returns

This command tells a mine's planning engineer how many tonnes of ore each haulage contractor has drawn from each stope. A **stope** is a block of ore underground. It's **fired** when it's blasted, and no ore can be drawn from it before then. Each week, each contractor emails a **return**, which is a message with that week's figures attached.

The command reads the returns from a saved mailbox, and adds up their tonnes by stope and contractor. It lists what it leaves out, such as a return that was sent twice, or ore from a stope that wasn't fired yet. At month end, it can also decide on one tonnage to book for each stope. It changes no files.

## What you need

**The stope register** is a UTF-8 CSV file that lists your stopes, their other names and the day that each was fired. Separate aliases with semicolons, and leave `fired` empty for a stope that hasn't been fired.

```
stope,aliases,fired
North 12,N12;12 North,2026-03-04
South 3,S3,2026-02-01
West 7,,
```

**The mailbox** is a file in mbox format, which most mail programs can save. A return's subject names the contractor and the ISO week, as in `Survey return: Acme Haulage, 2026-W10`. Words before and after that, such as `Fwd:`, are ignored. A return has one or both of these kinds of CSV file attached:

- A **tonnage sheet** says how much ore was drawn from each stope. It has `tonnage` in its name, and the columns `stope` and `tonnes`. If it has a `date` column, those dates are checked too.
- A **pickup log** lists each load that was picked up. It has `pickup` in its name, and the columns `stope`, `date` and `tonnes`.

Dates are written like `2026-03-04`, and tonnes like `1250.125`. Columns may come in any order, and other columns are ignored.

## Adding up the returns

From the project's top folder, build the program and give it a mailbox and a register:

    stet build -o tmp/survey-returns
    tmp/survey-returns example/returns.mbox example/stopes.csv

```
Messages: 2 counted, 1 resent, 0 refused
Rows: 3 accepted, 2 rejected

Tonnes by stope
Stope     Contractor      Sheets  Pickups     Total
North 12  Acme Haulage     0.000   41.250    41.250
North 12  Boyd & Sons    300.000    0.000   300.000
North 12  (all)          300.000   41.250   341.250
South 3   Acme Haulage  1200.500    0.000  1200.500
South 3   (all)         1200.500    0.000  1200.500
(all)     (all)         1500.500   41.250  1541.750

Tonnes by contractor
Contractor      Sheets  Pickups     Total
Acme Haulage  1200.500   41.250  1241.750
Boyd & Sons    300.000    0.000   300.000

Rows that name no known stope
  message 1 (Acme Haulage, 2026-W10), tonnage.csv row 3: 120.000 t from "East 9"

Rows from before the stope was fired
  message 1 (Acme Haulage, 2026-W10), pickups.csv row 2: 38.000 t from North 12 on 2026-03-03, fired 2026-03-04

Resent returns
  message 3 (Acme Haulage, 2026-W10): already counted from message 1, with the same rows
```

**Total adds the Sheets and the Pickups.** If your contractors' sheets and logs describe the same ore, Total counts it twice. In that case, read the Sheets or the Pickups column alone, or run a [month end](#month-end), which books that ore once.

The lists below the tables show what was left out:

- A row is **rejected** if it can't be read, names no stope in the register, or is from before its stope was fired. So is a row whose date column is outside its return's week, which runs from Monday to Sunday. The return's other rows still count.
- A return is **resent** if one with the same contractor and week was already counted. It adds nothing, even if its rows differ. To count a correction, delete the first return and save the mailbox again.
- A message is **refused** if it isn't a return, is damaged, is marked as deleted, or has a sheet or log that can't be read. It adds nothing, and a good copy can still be counted later.
- An attachment **isn't read** if it's something else, such as an invoice, or is a copy of another file in that return. Nor is a sheet or log whose name ends in `.pdf`, such as a signed copy, if the return has a readable CSV file of the same kind. The rest of the return counts.

The exit code is 0 if everything was counted, and 1 if the report lists something that was left out. It's 2 if the command line, the mailbox or the register is wrong, and 3 if the report couldn't be written.

## Month end

`--reconcile` takes a period of weeks. It compares each return's sheets with its pickups, and books one tonnage for each stope. It also lists the returns that are missing.

    tmp/survey-returns --reconcile 2026-W10..2026-W11 example/month-end.mbox example/stopes.csv

```
Weeks: 2026-W10 to 2026-W11
Messages: 3 counted, 0 resent, 0 refused, 1 for other weeks
Rows: 7 accepted, 0 rejected

Tonnes by stope
Stope     Contractor     Sheets  Pickups   Booked
North 12  Acme Haulage  300.000  279.500  280.000
North 12  (all)         300.000  279.500  280.000
South 3   Boyd & Sons   300.000    0.000  300.000
South 3   (all)         300.000    0.000  300.000
(all)     (all)         600.000  279.500  580.000

Tonnes by contractor
Contractor     Sheets  Pickups   Booked
Acme Haulage  300.000  279.500  280.000
Boyd & Sons   300.000    0.000  300.000

Sheets against pickups
Week      Contractor    Stope     Check        Sheets  Pickups  Difference   Booked
2026-W10  Acme Haulage  North 12  agrees      100.000   99.500      -0.500  100.000
2026-W10  Boyd & Sons   South 3   sheet only  300.000    0.000           -  300.000
2026-W11  Acme Haulage  North 12  differs     200.000  180.000     -20.000  180.000

Missing returns
  Boyd & Sons, 2026-W11
```

**The period** includes both ends. It may cross years, or be one week, such as `2026-W10`. A message whose subject names another week is only tallied, even if it would have been resent or refused. One whose subject can't be read is still refused. Messages keep their numbers, and contractors their spellings, from the whole mailbox.

**The third table** has a line for each counted return and stope that has an accepted row. Difference is Pickups less Sheets.

| Check | When | Booked |
|-|-|-|
| `sheet only` | The whole return has no log rows | Sheets |
| `log only` | The whole return has no sheet rows | Pickups |
| `agrees` | The Difference, either way, is at most the tolerance, with no rounding | Sheets |
| `differs` | Otherwise | The lower figure |

**A `sheet only` or `log only` figure is checked against nothing.** A rejected or unreadable row is still a row here, but a file with only headings has none. If a return has both kinds of row, a stope that's absent from one side is 0 there, so a line that differs may book nothing.

**The tolerance** is 2 percent of the line's Sheets. `--tolerance 0.5` sets another, from 0 to 100, with two decimals at most. A line has no tolerance if the return's log has a pickup from that stope that's listed as from before the firing, since the sheet may include that ore.

**A return is missing** if its contractor has no counted return for a week of the period, but has one for any of the four weeks before, inside the period or not.

The exit code is 1 if a line differs, a return is missing or the report lists something that was left out, and otherwise it's 0. A miswritten or backward period, a bad tolerance, or `--tolerance` without `--reconcile` gives 2 and no report.

## One contractor, several spellings

`Acme` and `Acme Ltd` are two contractors, unless you say otherwise. `--same` says that the name on its left is another spelling of the one on its right.

    tmp/survey-returns --same "Acme Ltd=Acme" example/spellings.mbox example/stopes.csv

```
Messages: 2 counted, 0 resent, 0 refused
Rows: 2 accepted, 1 rejected

Tonnes by stope
Stope    Contractor   Sheets  Pickups    Total
South 3  Acme        150.500    0.000  150.500
South 3  (all)       150.500    0.000  150.500
(all)    (all)       150.500    0.000  150.500

Tonnes by contractor
Contractor   Sheets  Pickups    Total
Acme        150.500    0.000  150.500

Rows that name no known stope
  message 1 (Acme Ltd, 2026-W10), tonnage.csv row 3: 20.000 t from "East 9"
```

You can repeat the option, and it works with or without `--reconcile`. Both names are matched whole, and case, spacing and the style of quotes and dashes don't matter. A name that no message uses isn't an error.

- The tables and `Missing returns` show and sort both spellings as the name on the right, spelled as in the first `--same` that has it. A counted return under either spelling covers its week, and makes the next four expected.
- The lists of what was left out keep each message's own spelling.
- If both spellings have a return for the same week, only the first counts. The other is listed as resent, so the option can lower a total.

Each `--same` needs exactly one `=`, with a name on each side. A name may be on the left only once, and never on both a left and a right. Anything else gives exit code 2 and no report.

## Limits

You'll seldom meet these, but some give a wrong figure with no warning. NOTES.md has the program's other rules.

### Known bugs

- Ordinary text can get a good return refused as damaged, if a line ends like a mailbox's From line and the next looks like a header. An example is `Period: From Mon Mar 2 06:00:00 2026 to Mon Mar 9 06:00:00 2026` above `Site: North`. The report also lists a message that doesn't exist, so later messages' numbers are one too high.
- Two unreadable rows with the same fault pass for the same row, even if their stopes and tonnes differ. So a second file of the same name can be called a copy, and its rows go unlisted, or a correction can be said to have "the same rows".
- A wrong `Content-Length` header that reaches exactly to the end of the next message hides that message, if it's plain text with no sheet or log.
- A uuencoded log is neither read nor listed if the text around it is encoded as base64 or quoted-printable, so its sheet is booked unchecked.
- A return that nobody deleted is refused as deleted if a sender or a gateway gave it a header such as `X-Status: Delivered` or `X-Status: SCANNED`.
- A return is refused if its week is followed straight away by a mark such as `”`, `’`, `…`, `*`, `>` or `。`, as in `Fwd: “Survey return: Acme, 2026-W10”`.
- A sheet that a Mac sends as AppleDouble gets its return refused, because the Finder's data is read as a second sheet, which has no columns.

### Subjects

- A subject with two weeks, such as `2026-W10 & 2026-W11`, is booked in the first with no warning, and so is all of its undated sheet.
- A subject is refused if, before its first well-written week, a digit or a comma stands between one `Survey return:` and another. This stops a quoted week from being booked, as in `Survey return: Acme, 2026 W11 (was: Survey return: Acme, 2026-W10)`. But it also refuses a good return with a note such as `overdue, sorry` or `2nd try` in that place. `Re: Survey return: overdue - Survey return: Acme, 2026-W10` counts.
- With no comma and no digit from 0 to 9 there, the quoted week is booked with no warning, as in `Survey return: Acme this week (was: Survey return: Acme, 2026-W10)`.
- The quoted week is also booked if the quote has no `Survey return:` of its own, as in `Survey return: Acme, 2026 W11 (was: Acme, 2026-W10)`. All that's before that week is then the contractor's name.

### Contractors' names

In a contractor's name, `'`, `‘` and `’` match each other, as do `"`, `“` and `”`, and `-`, `–` and `—`. So `O'Brien` and `O’Brien` are one contractor, and `--same "O’Brien=O'Brien"` is refused for having one name on both sides. Stopes' names and aliases don't get this rule.

- No other mark matches these, such as `´`, `ʼ` or the minus sign `−`. Nor do `OBrien` and `Smith - Lee` match `O'Brien` and `Smith-Lee`.
- A return that's resent under a slightly different name counts twice with no warning, unless `--same` joins the names. An added note can do that, as in `Survey return: Acme, week 10, 2026-W10`.

### Resent returns

- A log that's mailed apart from its sheet never counts. It's listed as a resent return, and the sheet is booked unchecked. The same happens if the log first came in a zip file, and the whole return is then sent again.
- The first return in the mailbox is the one that counts. If your mail program saves the newest first, the later return counts, and the original is called resent.

### Dates

On a sheet with no `date` or `pickup date` column, a row is from before the firing if any ignored cell is a date that's earlier than its stope's firing date. Otherwise the row is undated.

- The whole cell has to be a date like `2026-03-02`, so an early row that says `2/3/26` or `2026-03-02 08:00` counts with no warning.
- Headings aren't looked at, so an early date of something else, such as `Drilled`, rejects a good row. That row is listed.
- A file that has a date column doesn't get this rule, even where a row's date is blank.
- Last week's sheet counts again with no warning if it's sent with this week's return, and has no dates or only has them under another heading, such as `Date hauled`. Files in different returns aren't compared.
- Without `--reconcile`, an undated sheet still counts ore that its own log shows to be from before the firing.

### Copies

Whatever its name, a file is a copy if one of the same kind that already counts in that return has the same headings and cells, in the same order, in every column. Blank rows, line endings, spaces around cells, and the case and spacing of headings don't matter.

- A renamed copy counts twice with no warning if it was sorted or any cell was changed, even the truck, or `100` to `100.0`. So does one that's named as a log where the first is named as a sheet.
- Two real sets of loads that agree in every cell count once. A column for the truck or the docket keeps them apart, but only if the files have different names.

### PDFs and pictures

- Nothing checks that a PDF agrees with the CSV file beside it. With `tonnage north.csv` and `tonnage south.pdf`, only the north counts, the PDF is listed, and the week is used up.
- A PDF sheet or log with no readable CSV file of its kind refuses the whole return. So does a sheet or log in any other format, such as `.xlsx`.
- A photo of a log that's pasted into the message's text isn't mentioned, so the sheet is booked as `sheet only`.
- Deleting a signed PDF in Thunderbird gets its return refused as damaged, because the note that's left in its place quotes the file's header. A month end that's run again then loses that ore. An old return that's attached unencoded, as `application/octet-stream`, has the same effect.

### File names

A file's name is all that the sender wrote, with any `/` or `\`. So `Tonnage 09/03/2026.csv` is a sheet, and `T1/pickups.csv` and `T2/pickups.csv` have different names.

- A CSV file refuses its return if it has `pickup` only before its last slash of either kind, and `tonnage` after it. `Pickup/tonnage log.csv` might be a log, or a sheet in a folder.
- Any other name with both words is a log's, even `Pickup/tonnage 09/03.csv`.
- A folder's name counts, so `Tonnage/invoice.docx` refuses its return as a sheet that isn't CSV.
- One file that's attached from two folders has two names, so it's only a copy if every cell is the same.

### Deleted messages

A message is marked as deleted by an `X-Status` or `X-Mozilla-Status` header, by the label `Trash` in `X-Gmail-Labels`, or by the bit `00200000` in `X-Mozilla-Status2`.

- The label has to be exactly `Trash`, apart from surrounding spaces, so a return that's labelled `trash`, `Bin`, `Spam` or `Mine/Trash` still counts. Labels are split at every comma, even inside quotes, so `"Old,Trash,Misc"` deletes one.
- `X-Mozilla-Status2` has to have only hexadecimal digits, with no `0x` or sign.
- The mark has to be in the saved mailbox. A sender can write these headers too.

### Saves that were cut short

In a mailbox, each message begins with a line such as `From office@acme.example Mon Mar  9 08:00:00 2026`, which is called its From line. If a save stops in mid-line and more mail is saved later, the next From line lands on the end of the cut line. The program looks for it there, refuses the cut message, and reads the later ones as usual.

A message that quotes an older mail can look just the same, since the quote begins with `>From`. The program can nearly always tell which happened, by the rules in NOTES.md. It can go wrong in these ways:

- A quoted mail that has attachments can be taken for the next message, if the message that quotes it is all plain text, was itself cut short, or has the same MIME boundary. That message is then refused, and the files below the quote are read under the quoted subject.
- A message with no files can be taken for a quote if it follows a cut, and then it isn't listed. A quote can also be listed as a message.
- If your mail program writes From lines with no date, a save that stopped near the top of a header isn't listed. Its few header lines are read as the next message's.

### Damage that can't be noticed

Some damage leaves well-formed mail, so these give no warning:

- A digit, a name or a heading is changed.
- A message that's just one file is cut short at the end of a line. If the mail program ends the cut line before it saves more, `1250` can be counted as 12 tonnes.
- A file that was sent as inline text loses its name.
- Two stray quotes make several lines of a file into one cell. Ditto marks in two rows running do that, and the second row's tonnes vanish.

### At month end

- If you give `--reconcile` or `--tolerance` twice, only the last is used. The report's first line shows the weeks that it covers.
- A contractor who's been silent for more than four weeks is no longer listed as missing.
- A log with only headings leaves its sheet unchecked, as `sheet only`, though it shows no pickups.
- An early pickup doesn't take away the tolerance if it names no known stope, as when the log has `n12` for the alias `N12`. The row is listed, but the sheet may then agree and book that ore.

## What's proved

A proof shows that a rule holds for every input, where a test only tries some. The proofs here cover the counting, for any register once it's been read, and any attachments once they've been decoded to text. They take the libraries' own claims about CSV, dates and decimals as given, and they don't rule out a crash.

**Reading a file**
- Each row below the headings is read exactly once, unless it's blank. It gets the stope, tonnes and date that are in its own cells.
- On a sheet with no date column, each row also gets the earliest date in its ignored cells.
- A row is unreadable only if it has the wrong number of cells, bad tonnes or a bad date.
- A sheet or log whose name ends in `.csv` is always read, unless its name could be either kind's, it can't be decoded, it isn't valid CSV, or it lacks or repeats a column.

**Reading a return**
- One sheet or log that can't be read refuses the whole return, unless it's a PDF beside a readable file of its kind.
- A counted return has all the rows of the files that count. Each other attachment is recorded with its name and the reason, unless it's taken to be a picture in the message's text.
- A readable file is left out only if it's a copy of one that counts, and no two files that count are copies.
- Two files are only copies if they have the same kind, headings and cells, or else the same name and the same stopes, dates and tonnes. That isn't proved of unreadable rows, which have a known bug.

**Judging a row**
- A readable row with a date is accepted exactly if it gives a stope's name or alias, that stope was fired by that date, and the date is in the return's week. So it can't count in two weeks.
- An undated row needs its stope to have been fired by the end of the week. On a sheet with no date column, it also has to have been fired by every date in the row's ignored cells.
- A stope's name is matched whatever its case and the spaces around it, and no name matches two stopes.
- A rejected row is recorded once, with its own message, file and row number, and a reason that's true of it.

**Counting a message**
- A week such as `2026-W10` is read as that ISO week. Two weeks are the same only if their years and numbers are.
- At month end, a message for another week is tallied, and nothing in it is totalled or recorded as left out. The next three rules are about the other messages.
- A message that can't be read as a return is recorded with the reason. It adds nothing, and doesn't use up its week.
- A return whose contractor and week were already counted changes no total, and is recorded as resent.
- Any other return is counted, and each of its rows is accepted or rejected.
- Each Sheets and Pickups total is the sum of its own accepted rows, so the stope totals add up to all the accepted rows.

**Month end**
- Each return and stope that has an accepted row gets exactly one line, with the sums of those rows.
- Each line has the Check, and books the figure, that the table above gives. Each Booked total is the sum of its lines.
- A return never books more than the larger of its Sheets and its Pickups.
- If a sheet is compared with a log that has a pickup listed as from before that stope's firing, the line never books more than its accepted pickups.
- A return is recorded as missing exactly if the rule above says so.

**Spellings**
- Well-formed `--same` options are refused exactly if a name is on the left twice, or on both a left and a right.
- A return under either name is taken as the right-hand name's, spelled as in the first `--same` that has it, so the rules above treat the two as one contractor. Its own spelling is kept too.
- No accepted row, month-end line or missing return is recorded under a name that's on a left.
- A contractor that no `--same` names neither loses a return to another nor gains one.

## What's only tested

These jobs have tests, but no proof:

- Splitting the mailbox into messages, finding each one's subject and attachments, and decoding them.
- Noticing that a message is deleted or damaged, and choosing the reason if it has several faults.
- Reading a file's name, and telling from that and its type whether it's a sheet, a log or a logo, or could be either kind.
- Tidying a file's headings, and numbering its rows.
- Choosing which of two copies counts, which file a refusal names, and the order in which files are listed.
- Finding the contractor and the week in a subject, and telling that two names are the same contractor's.
- Reading the register's names, aliases and dates from its cells.
- Reading the options from the command line and passing them to the proved code, with 2 percent as the usual tolerance.
- Printing the report, with its Total and Difference columns, its order and its contractors' spellings, and choosing the exit code.

The tests compare every line of the report with a plain model's, with and without each option, on generated mail that's forwarded, wrapped, nested and encoded in many ways. They cut mail short and change its bytes, to see what that adds. They also run the built program on 520,000 rows, and on a month end with 247,000 lines and 4,940 spellings.

To check it all, run `stet prove --thorough` and then `stet test --thorough --scripts`. AGENTS.md says where the code and the tests are.
