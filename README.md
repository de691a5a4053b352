# survey-returns

Reads haulage contractors' weekly survey returns from a saved mailbox, matches each attached row to a stope in the register, and totals the tonnage by stope and contractor. It lists what it leaves out: resent returns, rows that name no known stope, pickups from before the stope was fired, rows dated outside their return's week, and anything that it couldn't read. At month end, it compares the sheets with the pickups, and books one tonnage for each stope.

    stet build -o tmp/survey-returns
    tmp/survey-returns example/returns.mbox example/stopes.csv

```
Messages: 2 counted, 1 resent, 0 refused
Rows: 3 accepted, 2 rejected

Tonnes by stope
Stope     Contractor      Sheets  Pickups     Total
North 12  Acme Haulage     0.000   41.250    41.250
North 12  Boyd & Sons    300.000    0.000   300.000
North 12  (all)          300.000   41.250   341.250
South 3   Acme Haulage  1200.500    0.000  1200.500
South 3   (all)         1200.500    0.000  1200.500
(all)     (all)         1500.500   41.250  1541.750

Tonnes by contractor
Contractor      Sheets  Pickups     Total
Acme Haulage  1200.500   41.250  1241.750
Boyd & Sons    300.000    0.000   300.000

Rows that name no known stope
  message 1 (Acme Haulage, 2026-W10), tonnage.csv row 3: 120.000 t from "East 9"

Rows from before the stope was fired
  message 1 (Acme Haulage, 2026-W10), pickups.csv row 2: 38.000 t from North 12 on 2026-03-03, fired 2026-03-04

Resent returns
  message 3 (Acme Haulage, 2026-W10): already counted from message 1, with the same rows
```

It exits with 0 if everything was counted, 1 if the report lists something that was left out, 2 if the command line, the mailbox or the register is wrong, and 3 if the report couldn't be written. It changes no files.

## Month end

    tmp/survey-returns --reconcile 2026-W10..2026-W11 example/month-end.mbox example/stopes.csv

```
Weeks: 2026-W10 to 2026-W11
Messages: 3 counted, 0 resent, 0 refused, 1 for other weeks
Rows: 7 accepted, 0 rejected

Tonnes by stope
Stope     Contractor     Sheets  Pickups   Booked
North 12  Acme Haulage  300.000  279.500  280.000
North 12  (all)         300.000  279.500  280.000
South 3   Boyd & Sons   300.000    0.000  300.000
South 3   (all)         300.000    0.000  300.000
(all)     (all)         600.000  279.500  580.000

Tonnes by contractor
Contractor     Sheets  Pickups   Booked
Acme Haulage  300.000  279.500  280.000
Boyd & Sons   300.000    0.000  300.000

Sheets against pickups
Week      Contractor    Stope     Check        Sheets  Pickups  Difference   Booked
2026-W10  Acme Haulage  North 12  agrees      100.000   99.500      -0.500  100.000
2026-W10  Boyd & Sons   South 3   sheet only  300.000    0.000           -  300.000
2026-W11  Acme Haulage  North 12  differs     200.000  180.000     -20.000  180.000

Missing returns
  Boyd & Sons, 2026-W11
```

**The period** includes both ends, may cross years, and may be one week, such as `2026-W10`. A message whose subject names another week is only tallied, even if it would have been resent or refused. One whose subject can't be read is still refused. Messages keep their numbers, and contractors their spellings, from the whole mailbox.

**The third table** has a line for each counted return and stope that has an accepted row. Difference is Pickups less Sheets.

| Check | When | Booked |
|-|-|-|
| `sheet only` | The whole return has no log rows | Sheets |
| `log only` | The whole return has no sheet rows | Pickups |
| `agrees` | The Difference, either way, is at most the tolerance, with no rounding | Sheets |
| `differs` | Otherwise | The lower figure |

**A `sheet only` figure is checked against nothing.** Nor is a `log only` one. A rejected or unreadable row is still a row here, but a file with only headings has none. If a return has both kinds of row, a stope that's absent from one side is 0 there, so a line that differs may book nothing.

**The tolerance** is 2 percent of the line's Sheets. `--tolerance 0.5` sets another, from 0 to 100, with two decimals at most. A line has none if the return's log has a pickup from that stope that's listed as from before the firing, since the sheet may include that ore.

**A return is missing** if its contractor has no counted return for a week of the period, but has one for any of the four weeks before, inside the period or not. So a contractor who's been silent for longer is no longer listed.

It exits with 1 if a line differs, a return is missing or the report lists something that was left out, and otherwise with 0. A miswritten or backward period, a bad tolerance, or `--tolerance` without `--reconcile` gives 2 and no report.

## One contractor, several spellings

    tmp/survey-returns --same "Acme Ltd=Acme" example/spellings.mbox example/stopes.csv

```
Messages: 2 counted, 0 resent, 0 refused
Rows: 2 accepted, 1 rejected

Tonnes by stope
Stope    Contractor   Sheets  Pickups    Total
South 3  Acme        150.500    0.000  150.500
South 3  (all)       150.500    0.000  150.500
(all)    (all)       150.500    0.000  150.500

Tonnes by contractor
Contractor   Sheets  Pickups    Total
Acme        150.500    0.000  150.500

Rows that name no known stope
  message 1 (Acme Ltd, 2026-W10), tonnage.csv row 3: 20.000 t from "East 9"
```

`--same` says that the name on the left is another spelling of the one on the right. It may be repeated, and works with or without `--reconcile`. Both names are matched whole, and case, spacing and the style of quotes and dashes don't matter. A name that no message uses isn't an error.

- **The tables and `Missing returns`** show and sort both spellings as the name on the right, spelled as in the first `--same` that has it. A counted return under either spelling covers its week, and makes the next four expected.
- **The lists of what was left out** keep each message's own spelling.
- **If both spellings have a return for the same week, only the first counts.** The other is listed as resent, so the option can lower a total.

Each `--same` needs exactly one `=`, with a name on each side. A name may be on the left only once, and never on both a left and a right. Anything else gives 2 and no report.

## The inputs

- **The register** is a UTF-8 CSV file with the columns `stope`, `aliases` and `fired`. Aliases are separated by semicolons. Leave `fired` empty for a stope that hasn't been fired.
- **The mailbox** is an mbox file. A return's subject is like `Survey return: Acme Haulage, 2026-W10`, with an ISO week. Words before and after that, such as `Fwd:`, are ignored.
- **A tonnage sheet** is a CSV attachment with `tonnage` in its name, and the columns `stope` and `tonnes`. If it has a `date` column, those dates are checked too.
- **A pickup log** is a CSV attachment with `pickup` in its name, and the columns `stope`, `date` and `tonnes`.

Dates are like `2026-03-04`, and tonnes like `1250.125`. Columns may come in any order, and others are ignored. A row with a date in its date column only counts if that's in its return's week, from Monday to Sunday.

**Quoted subjects.** A subject is refused if, before its first well-written week, a digit or a comma stands between one `Survey return:` and another. So `Survey return: Acme, 2026 W11 (was: Survey return: Acme, 2026-W10)` is refused, and `Re: Survey return: overdue - Survey return: Acme, 2026-W10` counts. That has limits:
- A harmless note such as `overdue, sorry` or `2nd try` in that place refuses a good return. It's listed.
- With no comma and no digit from 0 to 9 there, as in `Survey return: Acme this week (was: Survey return: Acme, 2026-W10)`, the quoted week is booked, with no warning.
- So it is if the quote has no `Survey return:` of its own, as in `Survey return: Acme, 2026 W11 (was: Acme, 2026-W10)`. All that's before that week is then the contractor's name.

**Contractors' names.** `'`, `‘` and `’` match each other, as do `"`, `“` and `”`, and `-`, `–` and `—`. They're treated as differences of case are: `O'Brien` and `O’Brien` are one contractor, who's shown as in its first counted return, and `--same "O’Brien=O'Brien"` gives 2. That has limits:
- No other mark matches these, such as `´`, `ʼ` or the minus sign `−`. `OBrien` and `Smith - Lee` aren't `O'Brien` and `Smith-Lee` either. A return that's resent under such a name counts twice, with no warning, unless `--same` joins them.
- Stopes' names and aliases don't get this rule.

**A file's name** is all that the sender wrote, with any `/` or `\`, in every rule and list. So `Tonnage 09/03/2026.csv` is a sheet, and `T1/pickups.csv` and `T2/pickups.csv` have different names. A CSV file with `pickup` only before its last slash of either kind, and `tonnage` after it, refuses its return, since `Pickup/tonnage log.csv` might be a log or a sheet in a folder. That has limits:
- Any other name with both words is a log's, even `Pickup/tonnage 09/03.csv`.
- A folder's name counts, so `Tonnage/invoice.docx` refuses its return as a sheet that isn't CSV.
- One file that's attached from two folders has two names, so it's only a copy if every cell is the same.

**Deleted messages** are refused, and leave their week free for a correction. A message is marked as deleted by `X-Status` or `X-Mozilla-Status`, by an `X-Gmail-Labels` header with the label `Trash` among its comma-separated ones, or by an `X-Mozilla-Status2` header that's a hexadecimal number with the bit `00200000` set. That has limits:
- The label has to be exactly `Trash`, apart from surrounding spaces. A return that's labelled `trash`, `Bin`, `Spam` or `Mine/Trash` still counts. Quotes don't protect a comma, so the label `"Old,Trash,Misc"` deletes one.
- The number has only hexadecimal digits, with no `0x` or sign.
- The mark has to be in the saved mailbox, so save it again after you delete a return. A sender can write these headers too.

**Cut saves.** If a save stopped in mid-line and more mail was saved after it, the cut message is refused, and the later ones are read as usual. A From line with the usual date, at the end of other words and above a header field, always begins a message. One that follows a `>`, or has no usual date, begins a message if a header with `From`, `Subject`, `Content-Type` or `X-Mozilla-Status` follows, unless a later MIME boundary shows that the first message went on. So a whole message that quotes an older mail counts as one. Where the mailbox can't show which happened, these rules decide:
- After a `>`, mail that has MIME parts, a sheet or a log is the next message. So it is if it's really a quote, in a message that's all plain text, that was cut before its next boundary, or whose own boundary the quoted header repeats. That message is refused, and the files below the quote are read under the quoted subject.
- After a `>`, mail that's only text is a quote, unless it's the last in a message that lacks its closing boundary or is just one file. So a message with no files can go unlisted after a cut, or a quote can be listed as one.
- Inside a header, a From line with no usual date, or in `X-Mailbox-Line`, only begins a message if one of those four fields is on both sides of it. A save that stopped before it had any of them isn't listed, and its fields are read as the next message's.

**Dates under other headings.** On a sheet with no `date` or `pickup date` column, a row is from before the firing if any ignored cell is a date that's earlier than its stope's firing date. Otherwise the row is undated. That has limits:
- The whole cell has to be a date like `2026-03-02`, so an early row that says `2/3/26` or `2026-03-02 08:00` still counts.
- Headings aren't looked at, so an early date of something else, such as `Drilled`, rejects a good row. It's listed.
- A file that has a date column doesn't get this rule, even where a row's date is blank.

**Copies.** Whatever its name, a file is a copy if one of the same kind that already counts in that return has the same headings and cells, in the same order, in every column. It's listed, and adds nothing. Blank rows, line endings, spaces around cells, and the case and spacing of headings don't matter. That has limits:
- A renamed copy still counts twice, with no warning, if it was sorted or any cell was changed, even the truck or `100` to `100.0`. So does one that's named as a log where the first is named as a sheet.
- Two real sets of loads that agree in every cell count once. A column for the truck or the docket keeps them apart, if the files have different names.
- Files in different returns aren't compared, so a sheet with no dates counts again if it's sent with another week's return.

**Signed copies.** A sheet or log whose name ends in `.pdf` is listed as not read if the return has a readable CSV file of the same kind. Nothing checks that the two agree. Without such a file, or in another format such as `.xlsx`, it refuses the whole return.

**Without `--reconcile`, sheets and logs are both added to the total.** If yours describe the same ore, use that option, or read the Sheets or the Pickups column alone. NOTES.md has the other rules, and the open questions.

## What's proved, and what's tested

These are proved, for any register once it's been read, and any attachments once they've been decoded to text:

- **Cells.** Each row below a file's headings is read exactly once, unless it's blank, with the stope, tonnes and date that are in its own cells. If its sheet has no date column, the earliest date in its ignored cells is read too. A row is unreadable only if it has the wrong number of cells, or bad tonnes or a bad date.
- **Files.** A return is refused whole if one of its sheets or logs can't be read, unless that's a `.pdf` beside a readable file of its kind. A sheet or log whose name ends in `.csv` can be read unless its name could be either kind's, or it can't be decoded, isn't valid CSV, or lacks or repeats a column. A counted return has all the rows of the files that count. Its other attachments are each recorded by name, with the reason, except for those that are taken to be pictures in the message's text.
- **Copies.** A readable file is left out only if it's a copy of one that counts in that return, and no two that count are copies. Copies have the same kind, headings and cells, or else the same name and the same stopes, dates and tonnes. That last test is only proved for rows that can be read: two unreadable rows with the same fault pass for the same row, even if the rest of them differs.
- **Rows.** A readable row is accepted exactly if it gives a stope's name (trimmed and case folded) or one of its aliases, that stope was fired by the row's date, and that date is in the return's week. So no dated row can count in two different weeks. A row with no date needs the stope to have been fired by the end of the week and, on a sheet with no date column, by every date in its ignored cells. No name matches two stopes. A row that isn't accepted is recorded once, with its own message, file and row number, and a reason that's true of it.
- **Weeks.** A week such as `2026-W10` is read as that ISO week, and two are the same only if their years and numbers are.
- **Messages.** At month end, a message for another week is tallied, and nothing in it is totalled or recorded as left out. Apart from those, a message that can't be read as a return is recorded with the reason, and neither adds anything nor uses up its week. One whose contractor and week were already counted changes no total, and is recorded as a resent copy of the counted one. Any other is counted, and each of its rows is accepted or rejected as above.
- **Totals.** Each Sheets and Pickups total is the sum of its own accepted rows, so the stope totals add up to all the accepted rows. At month end, those are only the period's.
- **Month end.** There's exactly one line for each return and stope that has an accepted row, with the sums of those rows. It has the Check that's described above, and books one of its two figures as that table says. A return never books more than the larger of its Sheets and its Pickups, and each Booked total is the sum of its lines. Where a sheet is compared with a log that has a pickup listed as from before that stope's firing, the line never books more than its accepted pickups. A return is recorded as missing exactly if the rule above says so.
- **Spellings.** Well-formed `--same` options are refused exactly if a name is on the left twice, or on both a left and a right. A return under either name is taken as the right-hand name's, spelled as in the first `--same` that has it, and its own spelling is kept. So the rules above treat the two as one contractor. No accepted row, month-end line or missing return is recorded under a name that's on a left. A contractor that no `--same` names neither loses a return to another nor gains one.

The proofs take the libraries' own claims about CSV, dates and decimals as given, and don't rule out a crash. These are only tested:

- Splitting the mailbox into messages, finding each one's subject and attachments and passing them to the proved code, decoding them, and noticing that a message is deleted or damaged.
- Reading a file's name, telling from that and its type whether it's a sheet, a log or a logo or has a name that could be either kind's, tidying its headings, and numbering its rows.
- Which of two copies is the one that counts, which file a refusal names, and the order in which files are listed.
- Finding the contractor and the week in a subject, and telling that two names are the same contractor's.
- Reading the register's names, aliases and dates from its cells.
- Reading the period, the tolerance and each `--same` from the command line, passing them to the proved code, and that the usual tolerance is 2 percent.
- Printing the report, with its Total and Difference columns, its order and its contractors' spellings, and the exit code.

The tests compare every line of the report with a plain model's, with and without `--reconcile` and `--same`, on generated mail that's forwarded, wrapped, nested and encoded in many ways. They also cut messages and mailboxes short and change their bytes, to see what that adds, with each kind of From line for the cuts, and run the built program on 520,000 rows, and on a month end of 247,000 lines and 4,940 spellings. On generated mail, they check that `--same` leaves other contractors' lines as they were.

REVIEWS.md has the known bugs. Most need unusual mail, and get a good return refused. One leaves a uuencoded log unread with no warning, and one calls two files with different unreadable rows the same.

Some damage leaves well-formed mail, and can't be noticed: a changed digit, name or heading, a message that's just one file and is cut short at the end of a line, a file that was sent as inline text and loses its name, or a pair of stray quotes that makes several lines of a file into one cell.
