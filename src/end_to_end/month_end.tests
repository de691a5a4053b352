// What `--reconcile` and `--tolerance` do.
import server/scenarios { CommandResult }
import ../main { acme, boyd, run_main, stopes_with_east_9 }
import ../testing/samples { file, log_of, mailbox, message, sheet_of }

fn reconcile(arguments: Str, messages: [Text]) -> CommandResult {
  run_main(mailbox(messages), "--reconcile {arguments}", stopes_with_east_9)
}

test "a sheet and a log of the same ore are booked once" with scenarios {
  messages = [
    message("Survey return: Acme, 2026-W10", [
      sheet_of("North 12,100"),
      log_of("N12,2026-03-05,60\nN12,2026-03-06,39.5"),
    ]),
  ]
  report = """
    Weeks: 2026-W10 to 2026-W10
    Messages: 1 counted, 0 resent, 0 refused, 0 for other weeks
    Rows: 3 accepted, 0 rejected

    Tonnes by stope
    Stope     Contractor   Sheets  Pickups   Booked
    North 12  Acme        100.000   99.500  100.000
    North 12  (all)       100.000   99.500  100.000
    (all)     (all)       100.000   99.500  100.000

    Tonnes by contractor
    Contractor   Sheets  Pickups   Booked
    Acme        100.000   99.500  100.000

    Sheets against pickups
    Week      Contractor  Stope     Check    Sheets  Pickups  Difference   Booked
    2026-W10  Acme        North 12  agrees  100.000   99.500      -0.500  100.000

    """
  expect reconcile("2026-W10", messages) == CommandResult { stdout: report }
}

test "a side is only absent if the whole return has no rows of it" with scenarios {
  messages = [
    message("Survey return: Acme, 2026-W11", [sheet_of("N12,100"), log_of("")]),
    message("Survey return: Boyd, 2026-W11", [log_of("N12,2026-03-10,40")]),
    message("Survey return: Cole, 2026-W11", [sheet_of("N12,75"), log_of("S3,2026-03-10,75")]),
    message("Survey return: Dunn, 2026-W11", [sheet_of("S3,30"), log_of("S3,10/3/26,30")]),
  ]
  report = """
    Weeks: 2026-W11 to 2026-W11
    Messages: 4 counted, 0 resent, 0 refused, 0 for other weeks
    Rows: 5 accepted, 1 rejected

    Tonnes by stope
    Stope     Contractor   Sheets  Pickups   Booked
    North 12  Acme        100.000    0.000  100.000
    North 12  Boyd          0.000   40.000   40.000
    North 12  Cole         75.000    0.000    0.000
    North 12  (all)       175.000   40.000  140.000
    South 3   Cole          0.000   75.000    0.000
    South 3   Dunn         30.000    0.000    0.000
    South 3   (all)        30.000   75.000    0.000
    (all)     (all)       205.000  115.000  140.000

    Tonnes by contractor
    Contractor   Sheets  Pickups   Booked
    Acme        100.000    0.000  100.000
    Boyd          0.000   40.000   40.000
    Cole         75.000   75.000    0.000
    Dunn         30.000    0.000    0.000

    Sheets against pickups
    Week      Contractor  Stope     Check        Sheets  Pickups  Difference   Booked
    2026-W11  Acme        North 12  sheet only  100.000    0.000           -  100.000
    2026-W11  Boyd        North 12  log only      0.000   40.000           -   40.000
    2026-W11  Cole        North 12  differs      75.000    0.000     -75.000    0.000
    2026-W11  Cole        South 3   differs       0.000   75.000      75.000    0.000
    2026-W11  Dunn        South 3   differs      30.000    0.000     -30.000    0.000

    Rows that couldn't be read
      message 4 (Dunn, 2026-W11), pickups.csv row 2: "10/3/26" isn't a date such as 2026-03-02

    """
  expect reconcile("2026-W11", messages) == CommandResult { exit_code: 1, stdout: report }
}

test "each week is compared by itself, to the kilogram" with scenarios {
  messages = [
    message("Survey return: Acme, 2026-W11", [
      sheet_of("S3,1000\nE9,50"),
      log_of("S3,2026-03-10,1020.001\nE9,2026-03-11,51"),
    ]),
    message("Survey return: Acme, 2026-W10", [
      sheet_of("S3,600\nSouth 3,400\nE9,50"),
      log_of("S3,2026-03-03,980\nE9,2026-03-08,48.999"),
    ]),
  ]
  report = """
    Weeks: 2026-W10 to 2026-W11
    Messages: 2 counted, 0 resent, 0 refused, 0 for other weeks
    Rows: 9 accepted, 0 rejected

    Tonnes by stope
    Stope    Contractor    Sheets   Pickups    Booked
    East 9   Acme         100.000    99.999    98.999
    East 9   (all)        100.000    99.999    98.999
    South 3  Acme        2000.000  2000.001  2000.000
    South 3  (all)       2000.000  2000.001  2000.000
    (all)    (all)       2100.000  2100.000  2098.999

    Tonnes by contractor
    Contractor    Sheets   Pickups    Booked
    Acme        2100.000  2100.000  2098.999

    Sheets against pickups
    Week      Contractor  Stope    Check      Sheets   Pickups  Difference    Booked
    2026-W10  Acme        East 9   differs    50.000    48.999      -1.001    48.999
    2026-W10  Acme        South 3  agrees   1000.000   980.000     -20.000  1000.000
    2026-W11  Acme        East 9   agrees     50.000    51.000       1.000    50.000
    2026-W11  Acme        South 3  differs  1000.000  1020.001      20.001  1000.000

    """
  expect reconcile("2026-W10..2026-W11", messages) == CommandResult { exit_code: 1, stdout: report }
}

test "a line that differs gives 1, and the tolerance can be set" with scenarios {
  close =
    message("Survey return: Acme, 2026-W10", [sheet_of("N12,100"), log_of("N12,2026-03-05,99.499")])
  inbox = mailbox([boyd, close])
  expect run_main(inbox, "--reconcile 2026-W10").exit_code == 0
  run = run_main(inbox, "--reconcile 2026-W10 --tolerance 0.5")
  expect run.exit_code == 1 and run.stdout.ends_with("""
    Sheets against pickups
    Week      Contractor  Stope     Check        Sheets  Pickups  Difference  Booked
    2026-W10  Acme        North 12  differs     100.000   99.499      -0.501  99.499
    2026-W10  Boyd        North 12  sheet only    7.000    0.000           -   7.000

    """)
}

test "a line with a pickup from before the firing has no tolerance" with scenarios {
  messages = [
    message("Survey return: Acme, 2026-W10", [
      sheet_of("N12,1000\nS3,1000"),
      log_of("N12,2026-03-03,10\nN12,2026-03-04,990\nS3,2026-03-05,990\nS3,2026-03-09,10"),
    ]),
    message("Survey return: Boyd, 2026-W10", [sheet_of("N12,200"), log_of("N12,2026-03-06,198")]),
    message("Survey return: Cole, 2026-W10", [
      sheet_of("N12,70"),
      log_of("N12,2026-03-02,5\nN12,2026-03-07,70"),
    ]),
  ]
  report = """
    Weeks: 2026-W10 to 2026-W10
    Messages: 3 counted, 0 resent, 0 refused, 0 for other weeks
    Rows: 8 accepted, 3 rejected

    Tonnes by stope
    Stope     Contractor    Sheets   Pickups    Booked
    North 12  Acme        1000.000   990.000   990.000
    North 12  Boyd         200.000   198.000   200.000
    North 12  Cole          70.000    70.000    70.000
    North 12  (all)       1270.000  1258.000  1260.000
    South 3   Acme        1000.000   990.000  1000.000
    South 3   (all)       1000.000   990.000  1000.000
    (all)     (all)       2270.000  2248.000  2260.000

    Tonnes by contractor
    Contractor    Sheets   Pickups    Booked
    Acme        2000.000  1980.000  1990.000
    Boyd         200.000   198.000   200.000
    Cole          70.000    70.000    70.000

    Sheets against pickups
    Week      Contractor  Stope     Check      Sheets  Pickups  Difference    Booked
    2026-W10  Acme        North 12  differs  1000.000  990.000     -10.000   990.000
    2026-W10  Acme        South 3   agrees   1000.000  990.000     -10.000  1000.000
    2026-W10  Boyd        North 12  agrees    200.000  198.000      -2.000   200.000
    2026-W10  Cole        North 12  agrees     70.000   70.000       0.000    70.000

    Rows from before the stope was fired
      message 1 (Acme, 2026-W10), pickups.csv row 2: 10.000 t from North 12 on 2026-03-03, fired 2026-03-04
      message 3 (Cole, 2026-W10), pickups.csv row 2: 5.000 t from North 12 on 2026-03-02, fired 2026-03-04

    Rows dated outside the return's week
      message 1 (Acme, 2026-W10), pickups.csv row 5: 10.000 t from South 3 on 2026-03-09

    """
  expect reconcile("2026-W10", messages) == CommandResult { exit_code: 1, stdout: report }
}

test "a bad tolerance, or one with no period, gives no report" with scenarios {
  options = each(
    "--reconcile 2026-W10 --tolerance -1",
    "--reconcile 2026-W10 --tolerance 100.01",
    "--reconcile 2026-W10 --tolerance 0.125",
    "--tolerance 2",
  )
  run = run_main(mailbox([acme]), options)
  expect run.exit_code == 2 and run.stdout == "" and run.stderr.contains("--tolerance")
}

test "nothing in another week's messages is totalled or listed" with scenarios {
  messages = [
    message("Survey return: Acme, 2026-W10", [sheet_of("N12,500\nNowhere,5")]),
    message("Survey return: Acme, 2026-W10", [sheet_of("N12,500")]),
    message("Survey return: ACME, 2026-W11", [sheet_of("N12,200"), log_of("N12,2026-03-15,209")]),
    message("Survey return: Boyd, 2026-W12", [sheet_of("S3,9"), file("tonnage.xlsx", "PK")]),
    message("Survey return: Cole, 2026-W11", [sheet_of("S3,12.5")]),
  ]
  report = """
    Weeks: 2026-W11 to 2026-W11
    Messages: 2 counted, 0 resent, 0 refused, 3 for other weeks
    Rows: 3 accepted, 0 rejected

    Tonnes by stope
    Stope     Contractor   Sheets  Pickups   Booked
    North 12  Acme        200.000  209.000  200.000
    North 12  (all)       200.000  209.000  200.000
    South 3   Cole         12.500    0.000   12.500
    South 3   (all)        12.500    0.000   12.500
    (all)     (all)       212.500  209.000  212.500

    Tonnes by contractor
    Contractor   Sheets  Pickups   Booked
    Acme        200.000  209.000  200.000
    Cole         12.500    0.000   12.500

    Sheets against pickups
    Week      Contractor  Stope     Check        Sheets  Pickups  Difference   Booked
    2026-W11  Acme        North 12  agrees      200.000  209.000       9.000  200.000
    2026-W11  Cole        South 3   sheet only   12.500    0.000           -   12.500

    """
  expect reconcile("2026-W11 --tolerance 4.5", messages) == CommandResult { stdout: report }
}

test "another week's deleted or damaged return is tallied, and makes no return expected"
    with scenarios {
  messages = [
    "X-Mozilla-Status: 0009\n" + message("Survey return: Acme, 2026-W04", [sheet_of("S3,1")]),
    message("Survey return: Boyd, 2026-W09", [sheet_of("S3,2")]).trim_suffix("--cut--\n"),
    message("Survey return: Cole, 2026-W11", [sheet_of("S3,4")]),
  ]
  report = """
    Weeks: 2026-W10 to 2026-W10
    Messages: 0 counted, 0 resent, 0 refused, 3 for other weeks
    Rows: 0 accepted, 0 rejected

    Tonnes by stope
    Stope  Contractor  Sheets  Pickups  Booked
    (all)  (all)        0.000    0.000   0.000

    Tonnes by contractor
    Contractor  Sheets  Pickups  Booked

    Sheets against pickups
    Week  Contractor  Stope  Check  Sheets  Pickups  Difference  Booked

    """
  expect reconcile("2026-w10", messages) == CommandResult { stdout: report }
}

test "a period keeps the numbers and the spellings of the whole mailbox" with scenarios {
  sheet = sheet_of("N12,9")
  later = message("Survey return: BOYD, 2026-W11", [sheet])
  inbox = mailbox([message("Survey return: boyd, 2026-W09", []), boyd, later, later])
  printed = run_main(inbox, "--reconcile 2026-W11").stdout
  expect printed.starts_with("""
    Weeks: 2026-W11 to 2026-W11
    Messages: 1 counted, 1 resent, 0 refused, 2 for other weeks
    Rows: 1 accepted, 0 rejected
    """)
  expect printed.contains("\nBoyd         9.000    0.000")
  expect printed.contains("  message 4 (BOYD, 2026-W11): already counted from message 3,")
}

test "a period may cross the end of a year with 53 weeks" with scenarios {
  messages = [
    message("Survey return: Acme, 2027-W01", [sheet_of("S3,20")]),
    message("Survey return: Acme, 2026-W52", [sheet_of("S3,10")]),
    message("Survey return: Acme, 2027-W02", [sheet_of("")]),
    message("Survey return: Boyd, 2026-W50", [sheet_of("S3,30")]),
    message("Survey return: Cole, 2026-W47", [sheet_of("S3,40")]),
  ]
  report = """
    Weeks: 2026-W52 to 2027-W02
    Messages: 3 counted, 0 resent, 0 refused, 2 for other weeks
    Rows: 2 accepted, 0 rejected

    Tonnes by stope
    Stope    Contractor  Sheets  Pickups  Booked
    South 3  Acme        30.000    0.000  30.000
    South 3  (all)       30.000    0.000  30.000
    (all)    (all)       30.000    0.000  30.000

    Tonnes by contractor
    Contractor  Sheets  Pickups  Booked
    Acme        30.000    0.000  30.000

    Sheets against pickups
    Week      Contractor  Stope    Check       Sheets  Pickups  Difference  Booked
    2026-W52  Acme        South 3  sheet only  10.000    0.000           -  10.000
    2027-W01  Acme        South 3  sheet only  20.000    0.000           -  20.000

    Missing returns
      Boyd, 2026-W52
      Acme, 2026-W53
      Boyd, 2026-W53
      Boyd, 2027-W01

    """
  expect reconcile("2026-W52..2027-W02", messages) == CommandResult { exit_code: 1, stdout: report }
}

test "a miswritten or backward period gives no report" with scenarios {
  period = each("2026-W13..2026-W10", "2026-W10..", "March")
  run = run_main(mailbox([acme]), "--reconcile {period}")
  expect run.exit_code == 2 and run.stdout == ""
  expect run.stderr.contains("--reconcile") and run.stderr.contains("the earlier week first")
}

test "missing returns are listed first, by week and then contractor" with scenarios {
  messages = [
    message("Survey return: Boyd, 2026-W10", [sheet_of("S3,80")]),
    message("Survey return: Acme, 2026-W11", [sheet_of("N12,100")]),
    message("Survey return: Acme, 2026-W11", [log_of("N12,2026-03-10,90")]),
    message("Survey return: Boyd, 2026-W11", [sheet_of("S3,70"), file("tonnage.xlsx", "PK")]),
    message("Survey return: Cole, last week", [sheet_of("S3,60")]),
    message("Survey return: Dunn, 2026-W13", [sheet_of("S3,50")]),
  ]
  report = """
    Weeks: 2026-W11 to 2026-W12
    Messages: 1 counted, 1 resent, 2 refused, 2 for other weeks
    Rows: 1 accepted, 0 rejected

    Tonnes by stope
    Stope     Contractor   Sheets  Pickups   Booked
    North 12  Acme        100.000    0.000  100.000
    North 12  (all)       100.000    0.000  100.000
    (all)     (all)       100.000    0.000  100.000

    Tonnes by contractor
    Contractor   Sheets  Pickups   Booked
    Acme        100.000    0.000  100.000

    Sheets against pickups
    Week      Contractor  Stope     Check        Sheets  Pickups  Difference   Booked
    2026-W11  Acme        North 12  sheet only  100.000    0.000           -  100.000

    Missing returns
      Boyd, 2026-W11
      Acme, 2026-W12
      Boyd, 2026-W12

    Resent returns
      message 3 (Acme, 2026-W11): already counted from message 2, but the rows differ

    Refused messages
      message 4 "Survey return: Boyd, 2026-W11": tonnage.xlsx: it isn't a CSV file
      message 5 "Survey return: Cole, last week": the subject isn't like "Survey return: Acme Haulage, 2026-W10"

    """
  expect reconcile("2026-W11..2026-W12", messages) == CommandResult { exit_code: 1, stdout: report }
}

test "a period with no returns has empty tables, and a missing name can't drive the terminal"
    with scenarios {
  earlier = message("Survey return: =?utf-8?Q?A=1B[2J?=, 2026-W09", [sheet_of("S3,1")])
  run = reconcile("2026-W10", [earlier])
  expect run.exit_code == 1 and not run.stdout.contains("\u{1b}")
  expect run.stdout.contains("  Difference  Booked\n\nMissing returns\n  A")
}
