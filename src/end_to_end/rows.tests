// Which rows of a counted return are accepted.
import server/scenarios { CommandResult }
import ../main { run_main }
import ../testing/samples { file, log_of, mailbox, message, sheet_of }

const early_and_late_stopes = """
  stope,aliases,fired
  North 12,N12,2026-03-04
  South 3,S3,2025-12-01
  West 7,W7,2026-03-09
  """

test "a row needs its stope's name or alias, a firing, and cells that can be read" with scenarios {
  stopes = "Name,Aliases,Firing date\nStrasse 3,S3; 3 South,2026-02-01\nWest 7,W7,\n"
  inbox = mailbox([
    message("Survey return: Acme, 2026-W10", [
      sheet_of(
        " STRAßE 3 ,100\n3 South,0.5\ns3,2\nStrasse  3,4\n\nW7,8\nS3,1,250\nS3,-1\nS3,0.0005"
      ),
      log_of("west 7,2026-03-05,16\nS3,,32"),
    ]),
  ])
  report = """
    Messages: 1 counted, 0 resent, 0 refused
    Rows: 2 accepted, 8 rejected

    Tonnes by stope
    Stope      Contractor   Sheets  Pickups    Total
    Strasse 3  Acme        100.500    0.000  100.500
    Strasse 3  (all)       100.500    0.000  100.500
    (all)      (all)       100.500    0.000  100.500

    Tonnes by contractor
    Contractor   Sheets  Pickups    Total
    Acme        100.500    0.000  100.500

    Rows that name no known stope
      message 1 (Acme, 2026-W10), tonnage.csv row 4: 2.000 t from "s3"
      message 1 (Acme, 2026-W10), tonnage.csv row 5: 4.000 t from "Strasse  3"

    Rows from before the stope was fired
      message 1 (Acme, 2026-W10), tonnage.csv row 7: 8.000 t from West 7 that week, not fired yet
      message 1 (Acme, 2026-W10), pickups.csv row 2: 16.000 t from West 7 on 2026-03-05, not fired yet

    Rows that couldn't be read
      message 1 (Acme, 2026-W10), tonnage.csv row 8: it doesn't have one cell for each heading
      message 1 (Acme, 2026-W10), tonnage.csv row 9: "-1" isn't a tonnage such as 1250.125
      message 1 (Acme, 2026-W10), tonnage.csv row 10: "0.0005" isn't a tonnage such as 1250.125
      message 1 (Acme, 2026-W10), pickups.csv row 3: "" isn't a date such as 2026-03-02

    """
  expect run_main(inbox, stopes: stopes) == CommandResult { exit_code: 1, stdout: report }
}

test "a row with an early date under any heading is from before the firing" with scenarios {
  messages = [
    message("Survey return: Acme, 2026-W10", [
      file(
        "tonnage.csv",
        """
          stope,Date drawn,tonnes,Weighed
          N12,2026-03-02,100,
          N12,2026-03-04,40,2026-03-05
          N12,2026-03-03,7,2026-03-02
          S3,2026-03-02,5,
          W7,2026-03-09,9,
          """,
      ),
    ]),
  ]
  report = """
    Messages: 1 counted, 0 resent, 0 refused
    Rows: 2 accepted, 3 rejected

    Tonnes by stope
    Stope     Contractor  Sheets  Pickups   Total
    North 12  Acme        40.000    0.000  40.000
    North 12  (all)       40.000    0.000  40.000
    South 3   Acme         5.000    0.000   5.000
    South 3   (all)        5.000    0.000   5.000
    (all)     (all)       45.000    0.000  45.000

    Tonnes by contractor
    Contractor  Sheets  Pickups   Total
    Acme        45.000    0.000  45.000

    Rows from before the stope was fired
      message 1 (Acme, 2026-W10), tonnage.csv row 2: 100.000 t from North 12 on 2026-03-02, fired 2026-03-04
      message 1 (Acme, 2026-W10), tonnage.csv row 4: 7.000 t from North 12 on 2026-03-02, fired 2026-03-04
      message 1 (Acme, 2026-W10), tonnage.csv row 6: 9.000 t from West 7 that week, fired 2026-03-09

    """
  expect run_main(mailbox(messages), stopes: early_and_late_stopes)
    == CommandResult { exit_code: 1, stdout: report }
}

test "other columns change nothing if they aren't early, or the file has a date column"
    with scenarios {
  messages = [
    message("Survey return: Acme, 2026-W10", [
      file(
        "tonnage.csv",
        """
          stope,tonnes,Tonnes to date,Report date,Fired
          N12,100,100,2026-03-09,2026-03-04
          S3,50,1250,2026-03-09,2025-12-01
          """,
      ),
      file("pickups.csv", "stope,date,tonnes,Booked\nN12,2026-03-05,60,2026-03-01\n"),
    ]),
  ]
  report = """
    Messages: 1 counted, 0 resent, 0 refused
    Rows: 3 accepted, 0 rejected

    Tonnes by stope
    Stope     Contractor   Sheets  Pickups    Total
    North 12  Acme        100.000   60.000  160.000
    North 12  (all)       100.000   60.000  160.000
    South 3   Acme         50.000    0.000   50.000
    South 3   (all)        50.000    0.000   50.000
    (all)     (all)       150.000   60.000  210.000

    Tonnes by contractor
    Contractor   Sheets  Pickups    Total
    Acme        150.000   60.000  210.000

    """
  expect run_main(mailbox(messages), stopes: early_and_late_stopes)
    == CommandResult { stdout: report }
}

test "last week's log doesn't count again" with scenarios {
  messages = [
    message("Survey return: Acme, 2026-W10", [log_of("N12,2026-03-05,60\nN12,2026-03-06,40")]),
    message("Survey return: Acme, 2026-W11", [
      file(
        "pickups.csv",
        """
          stope,date,tonnes
          N12,2026-03-05,60
          N12,2026-03-06,40
          N12,2026-03-10,25
          N12,2062-03-10,30
          """,
      ),
    ]),
  ]
  report = """
    Messages: 2 counted, 0 resent, 0 refused
    Rows: 3 accepted, 3 rejected

    Tonnes by stope
    Stope     Contractor  Sheets  Pickups    Total
    North 12  Acme         0.000  125.000  125.000
    North 12  (all)        0.000  125.000  125.000
    (all)     (all)        0.000  125.000  125.000

    Tonnes by contractor
    Contractor  Sheets  Pickups    Total
    Acme         0.000  125.000  125.000

    Rows dated outside the return's week
      message 2 (Acme, 2026-W11), pickups.csv row 2: 60.000 t from North 12 on 2026-03-05
      message 2 (Acme, 2026-W11), pickups.csv row 3: 40.000 t from North 12 on 2026-03-06
      message 2 (Acme, 2026-W11), pickups.csv row 5: 30.000 t from North 12 on 2062-03-10

    """
  expect run_main(mailbox(messages), stopes: early_and_late_stopes)
    == CommandResult { exit_code: 1, stdout: report }
}

test "a week runs from Monday to Sunday, and a row's other reasons come first" with scenarios {
  messages = [
    message("Survey return: Acme, 2026-W01", [
      file(
        "tonnage.csv",
        """
          stope,date,tonnes
          S3,2025-12-28,1
          S3,2025-12-29,2
          S3,2026-01-04,4
          S3,2026-01-05,8
          S3,,16
          S3,2025-11-30,32
          East 9,2026-01-05,64
          S3,2026-01-05,x
          """,
      ),
    ]),
  ]
  report = """
    Messages: 1 counted, 0 resent, 0 refused
    Rows: 3 accepted, 5 rejected

    Tonnes by stope
    Stope    Contractor  Sheets  Pickups   Total
    South 3  Acme        22.000    0.000  22.000
    South 3  (all)       22.000    0.000  22.000
    (all)    (all)       22.000    0.000  22.000

    Tonnes by contractor
    Contractor  Sheets  Pickups   Total
    Acme        22.000    0.000  22.000

    Rows that name no known stope
      message 1 (Acme, 2026-W01), tonnage.csv row 8: 64.000 t from "East 9"

    Rows from before the stope was fired
      message 1 (Acme, 2026-W01), tonnage.csv row 7: 32.000 t from South 3 on 2025-11-30, fired 2025-12-01

    Rows dated outside the return's week
      message 1 (Acme, 2026-W01), tonnage.csv row 2: 1.000 t from South 3 on 2025-12-28
      message 1 (Acme, 2026-W01), tonnage.csv row 5: 8.000 t from South 3 on 2026-01-05

    Rows that couldn't be read
      message 1 (Acme, 2026-W01), tonnage.csv row 9: "x" isn't a tonnage such as 1250.125

    """
  expect run_main(mailbox(messages), stopes: early_and_late_stopes)
    == CommandResult { exit_code: 1, stdout: report }
}
