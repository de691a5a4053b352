# survey-returns

Reads haulage contractors' weekly survey returns from a saved mailbox, matches each attached row to a stope in the register, and totals the tonnage by stope and contractor. It lists what it leaves out: resent returns, rows that name no known stope, pickups from before the stope was fired, and anything that it couldn't read.

    stet build -o tmp/survey-returns
    tmp/survey-returns example/returns.mbox example/stopes.csv

```
Messages: 2 counted, 1 resent, 0 refused
Rows: 3 accepted, 2 rejected

Tonnes by stope
Stope     Contractor      Sheets  Pickups     Total
North 12  Acme Haulage     0.000   41.250    41.250
North 12  Boyd & Sons    300.000    0.000   300.000
North 12  (all)          300.000   41.250   341.250
South 3   Acme Haulage  1200.500    0.000  1200.500
South 3   (all)         1200.500    0.000  1200.500
(all)     (all)         1500.500   41.250  1541.750

Tonnes by contractor
Contractor      Sheets  Pickups     Total
Acme Haulage  1200.500   41.250  1241.750
Boyd & Sons    300.000    0.000   300.000

Rows that name no known stope
  message 1 (Acme Haulage, 2026-W10), tonnage.csv row 3: 120.000 t from "East 9"

Rows from before the stope was fired
  message 1 (Acme Haulage, 2026-W10), pickups.csv row 2: 38.000 t from North 12 on 2026-03-03, fired 2026-03-04

Resent returns
  message 3 (Acme Haulage, 2026-W10): already counted from message 1, with the same rows
```

It exits with 0 if everything was counted, 1 if the report lists something that was left out, 2 if the command line, the mailbox or the register is wrong, and 3 if the report couldn't be written. It changes no files.

## The inputs

- **The register** is a UTF-8 CSV file with the columns `stope`, `aliases` and `fired`. Aliases are separated by semicolons. Leave `fired` empty for a stope that hasn't been fired.
- **The mailbox** is an mbox file. A return's subject is like `Survey return: Acme Haulage, 2026-W10`, with an ISO week. Words before and after that, such as `Fwd:`, are ignored.
- **A tonnage sheet** is a CSV attachment with `tonnage` in its name, and the columns `stope` and `tonnes`. If it has a `date` column, those dates are checked too.
- **A pickup log** is a CSV attachment with `pickup` in its name, and the columns `stope`, `date` and `tonnes`.

Dates are like `2026-03-04`, and tonnes like `1250.125`. Columns may come in any order, and others are ignored.

**Sheets and logs are both added to the total.** If yours describe the same ore, read the Sheets or the Pickups column alone. NOTES.md has this and the other open questions.

## What's proved, and what's tested

These are proved, for any register and any rows once they've been read:

- A row is accepted exactly if it gives a stope's name (trimmed and case folded) or one of its aliases, and that stope was fired by the row's date, or by the end of the week if it has none. No name matches two stopes.
- A return whose contractor and week were already counted changes no total. Every row of any other return is accepted once or rejected.
- Each total is the sum of its own accepted rows, so the stope totals add up to all the accepted rows.
- Every message is recorded as counted, resent or refused, and a refused one neither adds anything nor uses up its week.

Reading the mail, the subjects and the CSV files, telling that two names are the same contractor's, and printing the report are only tested. The tests compare the report with a plain model on generated mail, damage messages, and run the built program on 520,000 rows.
