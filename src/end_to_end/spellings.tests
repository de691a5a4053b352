// What `--same` does.
import server/scenarios { CommandResult }
import ../main { acme, run_main, stopes_with_east_9 }
import ../testing/samples { file, log_of, mailbox, message, sheet_of }

test "a contractor's two spellings are added on one line" with scenarios {
  messages = [
    message("Survey return: Acme Ltd, 2026-W10", [sheet_of("South 3,100\nEast 9,20")]),
    message("Survey return: Boyd, 2026-W10", [sheet_of("South 3,300")]),
    message("Survey return: Acme, 2026-W11", [sheet_of("S3,50.5"), log_of("S3,2026-03-10,49")]),
  ]
  report = """
    Messages: 3 counted, 0 resent, 0 refused
    Rows: 5 accepted, 0 rejected

    Tonnes by stope
    Stope    Contractor   Sheets  Pickups    Total
    East 9   Acme         20.000    0.000   20.000
    East 9   (all)        20.000    0.000   20.000
    South 3  Acme        150.500   49.000  199.500
    South 3  Boyd        300.000    0.000  300.000
    South 3  (all)       450.500   49.000  499.500
    (all)    (all)       470.500   49.000  519.500

    Tonnes by contractor
    Contractor   Sheets  Pickups    Total
    Acme        170.500   49.000  219.500
    Boyd        300.000    0.000  300.000

    """
  options = "--same 'Acme Ltd=Acme'"
  expect run_main(mailbox(messages), options, stopes_with_east_9)
    == CommandResult { stdout: report }
}

test "a contractor is shown and sorted as its first --same has it" with scenarios {
  messages = [
    message("Survey return: Acme, 2026-W10", [sheet_of("South 3,100")]),
    message("Survey return: ACME  LTD, 2026-W11", [sheet_of("South 3,200")]),
    message("Survey return: Acme Ltd North, 2026-W12", [sheet_of("South 3,7")]),
    message("Survey return: Boyd, 2026-W12", [sheet_of("South 3,30")]),
  ]
  report = """
    Messages: 4 counted, 0 resent, 0 refused
    Rows: 4 accepted, 0 rejected

    Tonnes by stope
    Stope    Contractor       Sheets  Pickups    Total
    South 3  Acme Ltd North    7.000    0.000    7.000
    South 3  Boyd             30.000    0.000   30.000
    South 3  Zenith Haulage  300.000    0.000  300.000
    South 3  (all)           337.000    0.000  337.000
    (all)    (all)           337.000    0.000  337.000

    Tonnes by contractor
    Contractor       Sheets  Pickups    Total
    Acme Ltd North    7.000    0.000    7.000
    Boyd             30.000    0.000   30.000
    Zenith Haulage  300.000    0.000  300.000

    """
  options =
    "--same ' acme ltd = Zenith Haulage ' --same 'Acme=ZENITH HAULAGE' --same 'Cole Ltd=Cole'"
  expect run_main(mailbox(messages), options, stopes_with_east_9)
    == CommandResult { stdout: report }
}

test "--same matches a curled apostrophe with a straight one" with scenarios {
  inbox = mailbox([
    message("Survey return: O’Brien Ltd, 2026-W10", [sheet_of("S3,100")]),
    message("Survey return: O’Brien, 2026-W11", [sheet_of("S3,50")]),
  ])
  report = """
    Weeks: 2026-W10 to 2026-W11
    Messages: 2 counted, 0 resent, 0 refused, 0 for other weeks
    Rows: 2 accepted, 0 rejected

    Tonnes by stope
    Stope    Contractor   Sheets  Pickups   Booked
    South 3  O'Brien     150.000    0.000  150.000
    South 3  (all)       150.000    0.000  150.000
    (all)    (all)       150.000    0.000  150.000

    Tonnes by contractor
    Contractor   Sheets  Pickups   Booked
    O'Brien     150.000    0.000  150.000

    Sheets against pickups
    Week      Contractor  Stope    Check        Sheets  Pickups  Difference   Booked
    2026-W10  O'Brien     South 3  sheet only  100.000    0.000           -  100.000
    2026-W11  O'Brien     South 3  sheet only   50.000    0.000           -   50.000

    """
  options = `--reconcile 2026-W10..2026-W11 --same "O'Brien Ltd=O'Brien"`
  expect run_main(inbox, options) == CommandResult { stdout: report }
  run = run_main(inbox, `--same "O’Brien=O'Brien"`)
  expect run.exit_code == 2 and run.stdout == "" and run.stderr.contains("both a left and a right")
}

test "what was left out keeps its message's spelling" with scenarios {
  messages = [
    message("Survey return: ACME, 2026-W09", [sheet_of("South 3,10")]),
    message("Survey return: Acme Ltd, 2026-W10", [
      sheet_of("Nowhere,5\nSouth 3,100"),
      log_of("N12,2026-03-03,38\nN12,2026-03-05,41"),
    ]),
  ]
  report = """
    Messages: 2 counted, 0 resent, 0 refused
    Rows: 3 accepted, 2 rejected

    Tonnes by stope
    Stope     Contractor   Sheets  Pickups    Total
    North 12  Acme          0.000   41.000   41.000
    North 12  (all)         0.000   41.000   41.000
    South 3   Acme        110.000    0.000  110.000
    South 3   (all)       110.000    0.000  110.000
    (all)     (all)       110.000   41.000  151.000

    Tonnes by contractor
    Contractor   Sheets  Pickups    Total
    Acme        110.000   41.000  151.000

    Rows that name no known stope
      message 2 (Acme Ltd, 2026-W10), tonnage.csv row 2: 5.000 t from "Nowhere"

    Rows from before the stope was fired
      message 2 (Acme Ltd, 2026-W10), pickups.csv row 2: 38.000 t from North 12 on 2026-03-03, fired 2026-03-04

    """
  options = "--same 'Acme Ltd=Acme'"
  expect run_main(mailbox(messages), options, stopes_with_east_9)
    == CommandResult { exit_code: 1, stdout: report }
}

test "a return that's sent again under another spelling is resent" with scenarios {
  messages = [
    message("Survey return: Acme Ltd, 2026-W10", [sheet_of("S3,100"), file("invoice.pdf", "%PDF")]),
    message("Survey return: ACME, 2026-W10", [sheet_of("S3,100")]),
    message("Survey return: Acme Co, 2026-W10", [log_of("S3,2026-03-03,99")]),
    message("Survey return: Acme Ltd, 2026-W10", []),
  ]
  options = "--same 'Acme Ltd=Acme' --same 'Acme Co=Acme' {each("", "--reconcile 2026-W10")}"
  run = run_main(mailbox(messages), options, stopes_with_east_9)
  expect run.exit_code == 1 and run.stdout.contains("\nAcme        100.000    0.000  100.000\n")
  expect run.stdout.ends_with("""
    Resent returns
      message 2 (ACME, 2026-W10): already counted from message 1, with the same rows
      message 3 (Acme Co, 2026-W10): already counted from message 1, but the rows differ

    Refused messages
      message 4 "Survey return: Acme Ltd, 2026-W10": no tonnage sheet or pickup log is attached

    Attachments that weren't read
      message 1 (Acme Ltd, 2026-W10), invoice.pdf: it isn't a tonnage sheet or a pickup log

    """)
}

test "a return under either spelling covers its week" with scenarios {
  messages = [
    message("Survey return: Boyd & Sons, 2026-W10", [
      sheet_of("South 3,100"),
      log_of("S3,2026-03-03,99"),
    ]),
    message("Survey return: Acme Ltd, 2026-W10", [sheet_of("East 9,40")]),
    message("Survey return: Boyd and Sons, 2026-W11", [
      sheet_of("South 3,200"),
      log_of("S3,2026-03-10,201"),
    ]),
    message("Survey return: Acme, 2026-W11", [log_of("East 9,2026-03-11,60")]),
  ]
  report = """
    Weeks: 2026-W10 to 2026-W11
    Messages: 4 counted, 0 resent, 0 refused, 0 for other weeks
    Rows: 6 accepted, 0 rejected

    Tonnes by stope
    Stope    Contractor    Sheets  Pickups   Booked
    East 9   Acme          40.000   60.000  100.000
    East 9   (all)         40.000   60.000  100.000
    South 3  Boyd & Sons  300.000  300.000  300.000
    South 3  (all)        300.000  300.000  300.000
    (all)    (all)        340.000  360.000  400.000

    Tonnes by contractor
    Contractor    Sheets  Pickups   Booked
    Acme          40.000   60.000  100.000
    Boyd & Sons  300.000  300.000  300.000

    Sheets against pickups
    Week      Contractor   Stope    Check        Sheets  Pickups  Difference   Booked
    2026-W10  Acme         East 9   sheet only   40.000    0.000           -   40.000
    2026-W10  Boyd & Sons  South 3  agrees      100.000   99.000      -1.000  100.000
    2026-W11  Acme         East 9   log only      0.000   60.000           -   60.000
    2026-W11  Boyd & Sons  South 3  agrees      200.000  201.000       1.000  200.000

    """
  options =
    "--reconcile 2026-W10..2026-W11 --same 'Boyd and Sons=Boyd & Sons' --same 'Acme Ltd=Acme'"
  expect run_main(mailbox(messages), options, stopes_with_east_9)
    == CommandResult { stdout: report }
}

test "a return under either spelling makes the next four weeks expected" with scenarios {
  messages = [
    message("Survey return: Acme Ltd, 2026-W08", [sheet_of("South 3,70")]),
    message("Survey return: Boyd Ltd, 2026-W10", [
      sheet_of("North 12,100"),
      log_of("N12,2026-03-03,1\nN12,2026-03-05,99"),
    ]),
    message("Survey return: Acme, 2026-W11", [sheet_of("South 3,80")]),
  ]
  report = """
    Weeks: 2026-W10 to 2026-W11
    Messages: 2 counted, 0 resent, 0 refused, 1 for other weeks
    Rows: 3 accepted, 1 rejected

    Tonnes by stope
    Stope     Contractor   Sheets  Pickups   Booked
    North 12  Boyd        100.000   99.000   99.000
    North 12  (all)       100.000   99.000   99.000
    South 3   Acme         80.000    0.000   80.000
    South 3   (all)        80.000    0.000   80.000
    (all)     (all)       180.000   99.000  179.000

    Tonnes by contractor
    Contractor   Sheets  Pickups  Booked
    Acme         80.000    0.000  80.000
    Boyd        100.000   99.000  99.000

    Sheets against pickups
    Week      Contractor  Stope     Check        Sheets  Pickups  Difference  Booked
    2026-W10  Boyd        North 12  differs     100.000   99.000      -1.000  99.000
    2026-W11  Acme        South 3   sheet only   80.000    0.000           -  80.000

    Missing returns
      Acme, 2026-W10
      Boyd, 2026-W11

    Rows from before the stope was fired
      message 2 (Boyd Ltd, 2026-W10), pickups.csv row 2: 1.000 t from North 12 on 2026-03-03, fired 2026-03-04

    """
  options = "--same 'Acme Ltd=Acme' --same 'Boyd Ltd=Boyd' --reconcile 2026-W10..2026-W11"
  expect run_main(mailbox(messages), options, stopes_with_east_9)
    == CommandResult { exit_code: 1, stdout: report }
}

test "a miswritten or clashing --same gives no report" with scenarios {
  options = each(
    "--same 'Acme Ltd= '",
    "--same Acme",
    "--same A=B=C",
    "--same ''",
    "--same",
    "--same Acme Ltd=Acme",
    "--same Acme=ACME",
    "--same 'Acme Ltd=Acme' --same ACME=Zenith",
    "--same 'Acme Ltd=Acme' --same 'acme ltd=Boyd'",
  )
  run = run_main(mailbox([acme]), options)
  expect run.exit_code == 2 and run.stdout == "" and run.stderr.contains("--same")
}

test "a good --same isn't blamed for an extra operand" with scenarios {
  expect run_main(mailbox([acme]), "--same 'Acme Ltd=Acme' extra")
    == run_main(mailbox([acme]), "extra")
}
