// These tests run the real main on a simulated machine.
import server/scenarios { CommandResult, run_command, start_command, write_file }
import ./samples { file, from_line, log_of, mailbox, message, sheet_of }

const usual_stopes = """
  stope,aliases,fired
  North 12,N12,2026-03-04
  South 3,S3,2026-02-01
  West 7,,
  """

pub const stopes_with_east_9 = """
  stope,aliases,fired
  East 9,E9,2026-01-10
  North 12,N12,2026-03-04
  South 3,S3,2026-02-01
  West 7,W7,2026-12-30
  """

pub const acme = message("Survey return: Acme, 2026-W10", [
  sheet_of("south 3,1200.5\nNorth 12,300"),
  log_of("N12,2026-03-04,41.25"),
])

pub const boyd = message("Survey return: Boyd, 2026-W10", [sheet_of("N12,7")])

// Runs the scene on a machine that has the files `inbox` and `stopes`.
fn with_inputs(inbox: [u8], stopes: Str = usual_stopes, scene: fn()) {
  scenarios.run(main, autostart: false, files: [("inbox", inbox), ("stopes", stopes)], scene)
}

pub fn run_main(inbox: [u8], options: Str = "", stopes: Str = usual_stopes) -> CommandResult {
  var run = CommandResult {}
  with_inputs(inbox, stopes, () => { run = run_command("{options} inbox stopes") })
  run
}

fn refusal(reason: Str) -> CommandResult {
  CommandResult { exit_code: 2, stderr: "survey-returns: {reason}\n" }
}

test "tonnage is totaled by stope and contractor" with scenarios {
  report = """
    Messages: 2 counted, 0 resent, 0 refused
    Rows: 4 accepted, 0 rejected

    Tonnes by stope
    Stope     Contractor    Sheets  Pickups     Total
    North 12  Acme         300.000   41.250   341.250
    North 12  Boyd           7.000    0.000     7.000
    North 12  (all)        307.000   41.250   348.250
    South 3   Acme        1200.500    0.000  1200.500
    South 3   (all)       1200.500    0.000  1200.500
    (all)     (all)       1507.500   41.250  1548.750

    Tonnes by contractor
    Contractor    Sheets  Pickups     Total
    Acme        1500.500   41.250  1541.750
    Boyd           7.000    0.000     7.000

    """
  expect run_main(mailbox([boyd, acme])) == CommandResult { stdout: report }
}

test "an empty mailbox has no tonnage" with scenarios {
  run = run_main("")
  expect run.exit_code == 0 and run.stdout.contains("(all)  (all)        0.000    0.000  0.000\n")
}

test "an input that can't be read gives no report" with scenarios {
  with_inputs(mailbox([acme]), () => {
    write_file("clash", "{usual_stopes}\nEast 1,N12,")
    expect run_command("missing stopes") == refusal("missing: no such file or folder")
    expect run_command("inbox missing") == refusal("missing: no such file or folder")
    expect run_command("stopes stopes") == refusal("stopes: {mbox.FormatError {}}")
    expect run_command("inbox clash")
      == refusal("clash: row 5: \"n12\" already stands for stope North 12")
    write_file("undated", "stope,aliases\n")
    expect run_command("inbox undated") == refusal("undated: there's no \"fired\" column")
    expect run_command("inbox").exit_code == 2
  })
}

test "a reader that goes away ends the tool with 141" with scenarios {
  with_inputs(mailbox([acme]), () => {
    process = start_command("inbox stopes")
    process.close_output()
    expect process.wait_for_exit(1m) == 141
  })
}

// Returns what the report has after its tables, and checks the overall total.
fn omissions_for(messages: [Text], total: Str) -> Text {
  run = run_main(mailbox(messages))
  expect run.exit_code == 1 and run.stderr == ""
  sections: List<Text> = run.stdout.split_text("\n\n").map(section => copy section)
  expect sections[1].ends_with(" {total}")
  sections[3..].join("\n\n")
}

test "rejected rows are listed with where they came from" with scenarios {
  flawed = message("Survey return: Boyd, 2026-W09", [
    sheet_of("East 9,1\nN12,2\nSouth 3,4\nSouth 3,1,250\nSouth 3,-8"),
    file(
      "pickups.csv",
      "stope,date,tonnes\nN12,2026-03-03,16\nWest 7,2026-03-01,32\nN12,4/3/26,64",
    ),
  ])
  expect omissions_for([flawed], "4.000") == """
    Rows that name no known stope
      message 1 (Boyd, 2026-W09), tonnage.csv row 2: 1.000 t from "East 9"

    Rows from before the stope was fired
      message 1 (Boyd, 2026-W09), tonnage.csv row 3: 2.000 t from North 12 that week, fired 2026-03-04
      message 1 (Boyd, 2026-W09), pickups.csv row 2: 16.000 t from North 12 on 2026-03-03, fired 2026-03-04
      message 1 (Boyd, 2026-W09), pickups.csv row 3: 32.000 t from West 7 on 2026-03-01, not fired yet

    Rows that couldn't be read
      message 1 (Boyd, 2026-W09), tonnage.csv row 5: it doesn't have one cell for each heading
      message 1 (Boyd, 2026-W09), tonnage.csv row 6: "-8" isn't a tonnage such as 1250.125
      message 1 (Boyd, 2026-W09), pickups.csv row 4: "4/3/26" isn't a date such as 2026-03-02

    """
}

test "messages and files that add nothing are listed" with scenarios {
  sheet = sheet_of("N12,9")
  messages = [
    boyd,
    boyd.replace("Subject: ", "Subject: Fwd: "),
    message("Survey return: BOYD, 2026-W10", [sheet]),
    message("Lunch", []),
    message("Survey return: Boyd, 2026-W11", [sheet, file("pickups.xlsx", "PK")]),
    message("Survey return: Boyd, 2026-W11", [sheet, sheet, file("invoice.pdf", "%PDF")]),
  ]
  expect omissions_for(messages, "16.000") == """
    Resent returns
      message 2 (Boyd, 2026-W10): already counted from message 1, with the same rows
      message 3 (BOYD, 2026-W10): already counted from message 1, but the rows differ

    Refused messages
      message 4 "Lunch": the subject isn't like "Survey return: Acme Haulage, 2026-W10"
      message 5 "Survey return: Boyd, 2026-W11": pickups.xlsx: it isn't a CSV file

    Attachments that weren't read
      message 6 (Boyd, 2026-W11), tonnage.csv: it was attached again, and counted once
      message 6 (Boyd, 2026-W11), invoice.pdf: it isn't a tonnage sheet or a pickup log

    """
}

test "a contractor can't put control characters in the report" with scenarios {
  sheet = file("tonnage.csv", "stope,tonnes\n\"x\u{1b}[2J\nforged\",1\nN12,1\n")
  inbox = mailbox([message("Survey return: =?utf-8?Q?A=1B[2J?=, 2026-W10", [sheet])])
  printed = run_main(inbox).stdout
  expect printed.contains("forged") and not printed.contains("\nforged")
  expect not printed.contains("\u{1b}")
}

test "a contractor's two spellings are added on one line" with scenarios {
  messages = [
    message("Survey return: Acme Ltd, 2026-W10", [sheet_of("South 3,100\nEast 9,20")]),
    message("Survey return: Boyd, 2026-W10", [sheet_of("South 3,300")]),
    message("Survey return: Acme, 2026-W11", [sheet_of("S3,50.5"), log_of("S3,2026-03-10,49")]),
  ]
  report = """
    Messages: 3 counted, 0 resent, 0 refused
    Rows: 5 accepted, 0 rejected

    Tonnes by stope
    Stope    Contractor   Sheets  Pickups    Total
    East 9   Acme         20.000    0.000   20.000
    East 9   (all)        20.000    0.000   20.000
    South 3  Acme        150.500   49.000  199.500
    South 3  Boyd        300.000    0.000  300.000
    South 3  (all)       450.500   49.000  499.500
    (all)    (all)       470.500   49.000  519.500

    Tonnes by contractor
    Contractor   Sheets  Pickups    Total
    Acme        170.500   49.000  219.500
    Boyd        300.000    0.000  300.000

    """
  options = "--same 'Acme Ltd=Acme'"
  expect run_main(mailbox(messages), options, stopes_with_east_9)
    == CommandResult { stdout: report }
}

test "a contractor is shown and sorted as its first --same has it" with scenarios {
  messages = [
    message("Survey return: Acme, 2026-W10", [sheet_of("South 3,100")]),
    message("Survey return: ACME  LTD, 2026-W11", [sheet_of("South 3,200")]),
    message("Survey return: Acme Ltd North, 2026-W12", [sheet_of("South 3,7")]),
    message("Survey return: Boyd, 2026-W12", [sheet_of("South 3,30")]),
  ]
  report = """
    Messages: 4 counted, 0 resent, 0 refused
    Rows: 4 accepted, 0 rejected

    Tonnes by stope
    Stope    Contractor       Sheets  Pickups    Total
    South 3  Acme Ltd North    7.000    0.000    7.000
    South 3  Boyd             30.000    0.000   30.000
    South 3  Zenith Haulage  300.000    0.000  300.000
    South 3  (all)           337.000    0.000  337.000
    (all)    (all)           337.000    0.000  337.000

    Tonnes by contractor
    Contractor       Sheets  Pickups    Total
    Acme Ltd North    7.000    0.000    7.000
    Boyd             30.000    0.000   30.000
    Zenith Haulage  300.000    0.000  300.000

    """
  options =
    "--same ' acme ltd = Zenith Haulage ' --same 'Acme=ZENITH HAULAGE' --same 'Cole Ltd=Cole'"
  expect run_main(mailbox(messages), options, stopes_with_east_9)
    == CommandResult { stdout: report }
}

test "what was left out keeps its message's spelling" with scenarios {
  messages = [
    message("Survey return: ACME, 2026-W09", [sheet_of("South 3,10")]),
    message("Survey return: Acme Ltd, 2026-W10", [
      sheet_of("Nowhere,5\nSouth 3,100"),
      log_of("N12,2026-03-03,38\nN12,2026-03-05,41"),
    ]),
  ]
  report = """
    Messages: 2 counted, 0 resent, 0 refused
    Rows: 3 accepted, 2 rejected

    Tonnes by stope
    Stope     Contractor   Sheets  Pickups    Total
    North 12  Acme          0.000   41.000   41.000
    North 12  (all)         0.000   41.000   41.000
    South 3   Acme        110.000    0.000  110.000
    South 3   (all)       110.000    0.000  110.000
    (all)     (all)       110.000   41.000  151.000

    Tonnes by contractor
    Contractor   Sheets  Pickups    Total
    Acme        110.000   41.000  151.000

    Rows that name no known stope
      message 2 (Acme Ltd, 2026-W10), tonnage.csv row 2: 5.000 t from "Nowhere"

    Rows from before the stope was fired
      message 2 (Acme Ltd, 2026-W10), pickups.csv row 2: 38.000 t from North 12 on 2026-03-03, fired 2026-03-04

    """
  options = "--same 'Acme Ltd=Acme'"
  expect run_main(mailbox(messages), options, stopes_with_east_9)
    == CommandResult { exit_code: 1, stdout: report }
}

test "a return under either spelling covers its week" with scenarios {
  messages = [
    message("Survey return: Boyd & Sons, 2026-W10", [
      sheet_of("South 3,100"),
      log_of("S3,2026-03-03,99"),
    ]),
    message("Survey return: Acme Ltd, 2026-W10", [sheet_of("East 9,40")]),
    message("Survey return: Boyd and Sons, 2026-W11", [
      sheet_of("South 3,200"),
      log_of("S3,2026-03-10,201"),
    ]),
    message("Survey return: Acme, 2026-W11", [log_of("East 9,2026-03-11,60")]),
  ]
  report = """
    Weeks: 2026-W10 to 2026-W11
    Messages: 4 counted, 0 resent, 0 refused, 0 for other weeks
    Rows: 6 accepted, 0 rejected

    Tonnes by stope
    Stope    Contractor    Sheets  Pickups   Booked
    East 9   Acme          40.000   60.000  100.000
    East 9   (all)         40.000   60.000  100.000
    South 3  Boyd & Sons  300.000  300.000  300.000
    South 3  (all)        300.000  300.000  300.000
    (all)    (all)        340.000  360.000  400.000

    Tonnes by contractor
    Contractor    Sheets  Pickups   Booked
    Acme          40.000   60.000  100.000
    Boyd & Sons  300.000  300.000  300.000

    Sheets against pickups
    Week      Contractor   Stope    Check        Sheets  Pickups  Difference   Booked
    2026-W10  Acme         East 9   sheet only   40.000    0.000           -   40.000
    2026-W10  Boyd & Sons  South 3  agrees      100.000   99.000      -1.000  100.000
    2026-W11  Acme         East 9   log only      0.000   60.000           -   60.000
    2026-W11  Boyd & Sons  South 3  agrees      200.000  201.000       1.000  200.000

    """
  options =
    "--reconcile 2026-W10..2026-W11 --same 'Boyd and Sons=Boyd & Sons' --same 'Acme Ltd=Acme'"
  expect run_main(mailbox(messages), options, stopes_with_east_9)
    == CommandResult { stdout: report }
}

test "a return under either spelling makes the next four weeks expected" with scenarios {
  messages = [
    message("Survey return: Acme Ltd, 2026-W08", [sheet_of("South 3,70")]),
    message("Survey return: Boyd Ltd, 2026-W10", [
      sheet_of("North 12,100"),
      log_of("N12,2026-03-03,1\nN12,2026-03-05,99"),
    ]),
    message("Survey return: Acme, 2026-W11", [sheet_of("South 3,80")]),
  ]
  report = """
    Weeks: 2026-W10 to 2026-W11
    Messages: 2 counted, 0 resent, 0 refused, 1 for other weeks
    Rows: 3 accepted, 1 rejected

    Tonnes by stope
    Stope     Contractor   Sheets  Pickups   Booked
    North 12  Boyd        100.000   99.000   99.000
    North 12  (all)       100.000   99.000   99.000
    South 3   Acme         80.000    0.000   80.000
    South 3   (all)        80.000    0.000   80.000
    (all)     (all)       180.000   99.000  179.000

    Tonnes by contractor
    Contractor   Sheets  Pickups  Booked
    Acme         80.000    0.000  80.000
    Boyd        100.000   99.000  99.000

    Sheets against pickups
    Week      Contractor  Stope     Check        Sheets  Pickups  Difference  Booked
    2026-W10  Boyd        North 12  differs     100.000   99.000      -1.000  99.000
    2026-W11  Acme        South 3   sheet only   80.000    0.000           -  80.000

    Missing returns
      Acme, 2026-W10
      Boyd, 2026-W11

    Rows from before the stope was fired
      message 2 (Boyd Ltd, 2026-W10), pickups.csv row 2: 1.000 t from North 12 on 2026-03-03, fired 2026-03-04

    """
  options = "--same 'Acme Ltd=Acme' --same 'Boyd Ltd=Boyd' --reconcile 2026-W10..2026-W11"
  expect run_main(mailbox(messages), options, stopes_with_east_9)
    == CommandResult { exit_code: 1, stdout: report }
}

test "a return that's sent again under another spelling is resent" with scenarios {
  messages = [
    message("Survey return: Acme Ltd, 2026-W10", [sheet_of("S3,100"), file("invoice.pdf", "%PDF")]),
    message("Survey return: ACME, 2026-W10", [sheet_of("S3,100")]),
    message("Survey return: Acme Co, 2026-W10", [log_of("S3,2026-03-03,99")]),
    message("Survey return: Acme Ltd, 2026-W10", []),
  ]
  options = "--same 'Acme Ltd=Acme' --same 'Acme Co=Acme' {each("", "--reconcile 2026-W10")}"
  run = run_main(mailbox(messages), options, stopes_with_east_9)
  expect run.exit_code == 1 and run.stdout.contains("\nAcme        100.000    0.000  100.000\n")
  expect run.stdout.ends_with("""
    Resent returns
      message 2 (ACME, 2026-W10): already counted from message 1, with the same rows
      message 3 (Acme Co, 2026-W10): already counted from message 1, but the rows differ

    Refused messages
      message 4 "Survey return: Acme Ltd, 2026-W10": no tonnage sheet or pickup log is attached

    Attachments that weren't read
      message 1 (Acme Ltd, 2026-W10), invoice.pdf: it isn't a tonnage sheet or a pickup log

    """)
}

test "a miswritten or clashing --same gives no report" with scenarios {
  options = each(
    "--same 'Acme Ltd= '",
    "--same Acme",
    "--same A=B=C",
    "--same ''",
    "--same",
    "--same Acme Ltd=Acme",
    "--same Acme=ACME",
    "--same 'Acme Ltd=Acme' --same ACME=Zenith",
    "--same 'Acme Ltd=Acme' --same 'acme ltd=Boyd'",
  )
  run = run_main(mailbox([acme]), options)
  expect run.exit_code == 2 and run.stdout == "" and run.stderr.contains("--same")
}

test "a good --same isn't blamed for an extra operand" with scenarios {
  expect run_main(mailbox([acme]), "--same 'Acme Ltd=Acme' extra")
    == run_main(mailbox([acme]), "extra")
}

test "a return is resent even if its apostrophe curls or its dash grows" with scenarios {
  inbox = mailbox([
    message("Survey return: O'Brien, 2026-W10", [sheet_of("S3,100")]),
    message("Survey return: O’Brien, 2026-W10", [sheet_of("S3,100")]),
    message("Survey return: O‘Brien, 2026-W11", [sheet_of("S3,50")]),
    message("Survey return: OBrien, 2026-W10", [sheet_of("S3,7")]),
    message("Survey return: Smith-Lee, 2026-W10", [sheet_of("N12,30")]),
    message("Survey return: Smith–Lee, 2026-W10", [sheet_of("N12,31")]),
  ])
  report = """
    Messages: 4 counted, 2 resent, 0 refused
    Rows: 4 accepted, 0 rejected

    Tonnes by stope
    Stope     Contractor   Sheets  Pickups    Total
    North 12  Smith-Lee    30.000    0.000   30.000
    North 12  (all)        30.000    0.000   30.000
    South 3   O'Brien     150.000    0.000  150.000
    South 3   OBrien        7.000    0.000    7.000
    South 3   (all)       157.000    0.000  157.000
    (all)     (all)       187.000    0.000  187.000

    Tonnes by contractor
    Contractor   Sheets  Pickups    Total
    O'Brien     150.000    0.000  150.000
    OBrien        7.000    0.000    7.000
    Smith-Lee    30.000    0.000   30.000

    Resent returns
      message 2 (O’Brien, 2026-W10): already counted from message 1, with the same rows
      message 6 (Smith–Lee, 2026-W10): already counted from message 5, but the rows differ

    """
  expect run_main(inbox) == CommandResult { exit_code: 1, stdout: report }
}

test "--same matches a curled apostrophe too" with scenarios {
  inbox = mailbox([
    message("Survey return: O’Brien Ltd, 2026-W10", [sheet_of("S3,100")]),
    message("Survey return: O’Brien, 2026-W11", [sheet_of("S3,50")]),
  ])
  report = """
    Weeks: 2026-W10 to 2026-W11
    Messages: 2 counted, 0 resent, 0 refused, 0 for other weeks
    Rows: 2 accepted, 0 rejected

    Tonnes by stope
    Stope    Contractor   Sheets  Pickups   Booked
    South 3  O'Brien     150.000    0.000  150.000
    South 3  (all)       150.000    0.000  150.000
    (all)    (all)       150.000    0.000  150.000

    Tonnes by contractor
    Contractor   Sheets  Pickups   Booked
    O'Brien     150.000    0.000  150.000

    Sheets against pickups
    Week      Contractor  Stope    Check        Sheets  Pickups  Difference   Booked
    2026-W10  O'Brien     South 3  sheet only  100.000    0.000           -  100.000
    2026-W11  O'Brien     South 3  sheet only   50.000    0.000           -   50.000

    """
  options = `--reconcile 2026-W10..2026-W11 --same "O'Brien Ltd=O'Brien"`
  expect run_main(inbox, options) == CommandResult { stdout: report }
  run = run_main(inbox, `--same "O’Brien=O'Brien"`)
  expect run.exit_code == 2 and run.stdout == "" and run.stderr.contains("both a left and a right")
}

test "a miswritten week doesn't give way to a quoted subject's" with scenarios {
  was = "(was: Survey return: Acme, 2026-W10)"
  inbox = mailbox([
    message("Survey return: Acme, 2026 W11 {was}", [sheet_of("S3,50.5")]),
    message("Survey return: Acme, 2026–W11 {was}", [sheet_of("S3,50.5")]),
    message("Survey return: Acme, last week {was}", [sheet_of("S3,50.5")]),
    message("Re: Survey return: overdue - Survey return: Acme, 2026-W10", [sheet_of("S3,100")]),
    message("Survey return: Acme, 2026-W11 {was}", [sheet_of("S3,50.5")]),
  ])
  report = """
    Weeks: 2026-W10 to 2026-W10
    Messages: 1 counted, 0 resent, 3 refused, 1 for other weeks
    Rows: 1 accepted, 0 rejected

    Tonnes by stope
    Stope    Contractor   Sheets  Pickups   Booked
    South 3  Acme        100.000    0.000  100.000
    South 3  (all)       100.000    0.000  100.000
    (all)    (all)       100.000    0.000  100.000

    Tonnes by contractor
    Contractor   Sheets  Pickups   Booked
    Acme        100.000    0.000  100.000

    Sheets against pickups
    Week      Contractor  Stope    Check        Sheets  Pickups  Difference   Booked
    2026-W10  Acme        South 3  sheet only  100.000    0.000           -  100.000

    Refused messages
      message 1 "Survey return: Acme, 2026 W11 (was: Survey return: Acme, 2026-W10)": the subject isn't like "Survey return: Acme Haulage, 2026-W10"
      message 2 "Survey return: Acme, 2026–W11 (was: Survey return: Acme, 2026-W10)": the subject isn't like "Survey return: Acme Haulage, 2026-W10"
      message 3 "Survey return: Acme, last week (was: Survey return: Acme, 2026-W10)": the subject isn't like "Survey return: Acme Haulage, 2026-W10"

    """
  expect run_main(inbox, "--reconcile 2026-W10") == CommandResult { exit_code: 1, stdout: report }
}
