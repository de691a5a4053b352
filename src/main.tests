// These tests run the real main on a simulated machine, and check its inputs, its report and its
// exit codes. The files in end_to_end/ use `run_main` to check each part of the rules.
import server/scenarios { CommandResult, run_command, start_command, write_file }
import ./testing/samples { file, log_of, mailbox, message, sheet_of }

const usual_stopes = """
  stope,aliases,fired
  North 12,N12,2026-03-04
  South 3,S3,2026-02-01
  West 7,,
  """

pub const stopes_with_east_9 = """
  stope,aliases,fired
  East 9,E9,2026-01-10
  North 12,N12,2026-03-04
  South 3,S3,2026-02-01
  West 7,W7,2026-12-30
  """

pub const acme = message("Survey return: Acme, 2026-W10", [
  sheet_of("south 3,1200.5\nNorth 12,300"),
  log_of("N12,2026-03-04,41.25"),
])

pub const boyd = message("Survey return: Boyd, 2026-W10", [sheet_of("N12,7")])

// Runs the scene on a machine that has the files `inbox` and `stopes`.
fn with_inputs(inbox: [u8], stopes: Str = usual_stopes, scene: fn()) {
  scenarios.run(main, autostart: false, files: [("inbox", inbox), ("stopes", stopes)], scene)
}

pub fn run_main(inbox: [u8], options: Str = "", stopes: Str = usual_stopes) -> CommandResult {
  var run = CommandResult {}
  with_inputs(inbox, stopes, () => { run = run_command("{options} inbox stopes") })
  run
}

fn refusal(reason: Str) -> CommandResult {
  CommandResult { exit_code: 2, stderr: "survey-returns: {reason}\n" }
}

test "tonnage is totaled by stope and contractor" with scenarios {
  report = """
    Messages: 2 counted, 0 resent, 0 refused
    Rows: 4 accepted, 0 rejected

    Tonnes by stope
    Stope     Contractor    Sheets  Pickups     Total
    North 12  Acme         300.000   41.250   341.250
    North 12  Boyd           7.000    0.000     7.000
    North 12  (all)        307.000   41.250   348.250
    South 3   Acme        1200.500    0.000  1200.500
    South 3   (all)       1200.500    0.000  1200.500
    (all)     (all)       1507.500   41.250  1548.750

    Tonnes by contractor
    Contractor    Sheets  Pickups     Total
    Acme        1500.500   41.250  1541.750
    Boyd           7.000    0.000     7.000

    """
  expect run_main(mailbox([boyd, acme])) == CommandResult { stdout: report }
}

test "an empty mailbox has no tonnage" with scenarios {
  run = run_main("")
  expect run.exit_code == 0 and run.stdout.contains("(all)  (all)        0.000    0.000  0.000\n")
}

test "an input that can't be read gives no report" with scenarios {
  with_inputs(mailbox([acme]), () => {
    write_file("clash", "{usual_stopes}\nEast 1,N12,")
    expect run_command("missing stopes") == refusal("missing: no such file or folder")
    expect run_command("inbox missing") == refusal("missing: no such file or folder")
    expect run_command("stopes stopes") == refusal("stopes: {mbox.FormatError {}}")
    expect run_command("inbox clash")
      == refusal("clash: row 5: \"n12\" already stands for stope North 12")
    write_file("undated", "stope,aliases\n")
    expect run_command("inbox undated") == refusal("undated: there's no \"fired\" column")
    expect run_command("inbox").exit_code == 2
  })
}

test "an alias that two stopes share, in any case, refuses the register" with scenarios {
  expect run_main(mailbox([acme]), stopes: "{usual_stopes}\nEast 9,n12,2026-01-10\n")
    == refusal("stopes: row 5: \"n12\" already stands for stope North 12")
}

test "a reader that goes away ends the tool with 141" with scenarios {
  with_inputs(mailbox([acme]), () => {
    process = start_command("inbox stopes")
    process.close_output()
    expect process.wait_for_exit(1m) == 141
  })
}

// Returns what the report has after its tables, and checks the overall total.
fn omissions_for(messages: [Text], total: Str) -> Text {
  run = run_main(mailbox(messages))
  expect run.exit_code == 1 and run.stderr == ""
  sections: List<Text> = run.stdout.split_text("\n\n").map(section => copy section)
  expect sections[1].ends_with(" {total}")
  sections[3..].join("\n\n")
}

test "rejected rows are listed with where they came from" with scenarios {
  flawed = message("Survey return: Boyd, 2026-W09", [
    sheet_of("East 9,1\nN12,2\nSouth 3,4\nSouth 3,1,250\nSouth 3,-8"),
    file(
      "pickups.csv",
      "stope,date,tonnes\nN12,2026-03-03,16\nWest 7,2026-03-01,32\nN12,4/3/26,64",
    ),
  ])
  expect omissions_for([flawed], "4.000") == """
    Rows that name no known stope
      message 1 (Boyd, 2026-W09), tonnage.csv row 2: 1.000 t from "East 9"

    Rows from before the stope was fired
      message 1 (Boyd, 2026-W09), tonnage.csv row 3: 2.000 t from North 12 that week, fired 2026-03-04
      message 1 (Boyd, 2026-W09), pickups.csv row 2: 16.000 t from North 12 on 2026-03-03, fired 2026-03-04
      message 1 (Boyd, 2026-W09), pickups.csv row 3: 32.000 t from West 7 on 2026-03-01, not fired yet

    Rows that couldn't be read
      message 1 (Boyd, 2026-W09), tonnage.csv row 5: it doesn't have one cell for each heading
      message 1 (Boyd, 2026-W09), tonnage.csv row 6: "-8" isn't a tonnage such as 1250.125
      message 1 (Boyd, 2026-W09), pickups.csv row 4: "4/3/26" isn't a date such as 2026-03-02

    """
}

test "messages and files that add nothing are listed" with scenarios {
  sheet = sheet_of("N12,9")
  messages = [
    boyd,
    boyd.replace("Subject: ", "Subject: Fwd: "),
    message("Survey return: BOYD, 2026-W10", [sheet]),
    message("Lunch", []),
    message("Survey return: Boyd, 2026-W11", [sheet, file("pickups.xlsx", "PK")]),
    message("Survey return: Boyd, 2026-W11", [sheet, sheet, file("invoice.pdf", "%PDF")]),
  ]
  expect omissions_for(messages, "16.000") == """
    Resent returns
      message 2 (Boyd, 2026-W10): already counted from message 1, with the same rows
      message 3 (BOYD, 2026-W10): already counted from message 1, but the rows differ

    Refused messages
      message 4 "Lunch": the subject isn't like "Survey return: Acme Haulage, 2026-W10"
      message 5 "Survey return: Boyd, 2026-W11": pickups.xlsx: it isn't a CSV file

    Attachments that weren't read
      message 6 (Boyd, 2026-W11), tonnage.csv: it was attached again, and counted once
      message 6 (Boyd, 2026-W11), invoice.pdf: it isn't a tonnage sheet or a pickup log

    """
}

test "a message with two faults is refused for the one that's checked first" with scenarios {
  (title, no_week) = ("Survey return: Acme, 2026-W10", "Survey return: Acme, soon")
  workbook = file("tonnage.xlsx", "PK", "application/zip")
  log = "Content-Type: text/csv; name=pickups.csv\n\nstope,date,tonnes\nS3,2026-03-05,9"
  buried = "Content-Type: text/plain\n\nHello.\n--x\n{log}"
  unclosed = "Content-Type: multipart/mixed; boundary=i\n\n--i\n{log}"
  one_file = "Content-Type: text/csv; name=tonnage.csv\n\nstope,tonnes\nS3,12"
  inbox = mailbox([
    "X-Status: D\n" + message(no_week, [sheet_of("S3,1")]),
    message(no_week, [sheet_of("S3,2")]).trim_suffix("--cut--\n"),
    message(title, [workbook]).trim_suffix("--cut--\n"),
    message(title, [workbook, buried]),
    message(title, [sheet_of("S3,4"), buried]),
    message(title, [sheet_of("S3,8"), unclosed]),
    message(title, [sheet_of("S3,100")]),
    "Subject: Survey return: Boyd, 2026-W10\n{one_file}",
  ])
  report = """
    Messages: 1 counted, 0 resent, 7 refused
    Rows: 1 accepted, 0 rejected

    Tonnes by stope
    Stope    Contractor   Sheets  Pickups    Total
    South 3  Acme        100.000    0.000  100.000
    South 3  (all)       100.000    0.000  100.000
    (all)    (all)       100.000    0.000  100.000

    Tonnes by contractor
    Contractor   Sheets  Pickups    Total
    Acme        100.000    0.000  100.000

    Refused messages
      message 1 "Survey return: Acme, soon": it's marked as deleted
      message 2 "Survey return: Acme, soon": the subject isn't like "Survey return: Acme Haulage, 2026-W10"
      message 3 "Survey return: Acme, 2026-W10": it's damaged: a message ends before its closing boundary, so its last part may be truncated
      message 4 "Survey return: Acme, 2026-W10": tonnage.xlsx: it isn't a CSV file
      message 5 "Survey return: Acme, 2026-W10": it's damaged: a tonnage sheet or pickup log has run into another part
      message 6 "Survey return: Acme, 2026-W10": it's damaged: a message ends before its closing boundary, so its last part may be truncated
      message 8 "Survey return: Boyd, 2026-W10": it's damaged: it stops in the middle of a line

    """
  expect run_main(inbox.trim_suffix("\n")) == CommandResult { exit_code: 1, stdout: report }
}

test "a contractor can't put control characters in the report" with scenarios {
  sheet = file("tonnage.csv", "stope,tonnes\n\"x\u{1b}[2J\nforged\",1\nN12,1\n")
  inbox = mailbox([message("Survey return: =?utf-8?Q?A=1B[2J?=, 2026-W10", [sheet])])
  printed = run_main(inbox).stdout
  expect printed.contains("forged") and not printed.contains("\nforged")
  expect not printed.contains("\u{1b}")
}
