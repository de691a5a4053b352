// These tests run the real main on a simulated machine.
import server/scenarios { CommandResult, run_command, start_command, write_file }
import ./samples { file, mailbox, message }

const stope_register = """
  stope,aliases,fired
  North 12,N12,2026-03-04
  South 3,,2026-02-01
  West 7,,
  """

const acme = message("Survey return: Acme, 2026-W10", [
  file("tonnage.csv", "stope,tonnes\nsouth 3,1200.5\nNorth 12,300\n"),
  file("pickups.csv", "stope,date,tonnes\nN12,2026-03-04,41.25\n"),
])

const boyd =
  message("Survey return: Boyd, 2026-W10", [file("tonnage.csv", "stope,tonnes\nN12,7\n")])

fn with_mail(messages: [Text], scene: fn()) {
  inbox = mailbox(messages)
  scenarios.run(
    main,
    autostart: false,
    files: [("inbox", inbox), ("stopes", stope_register)],
    scene,
  )
}

fn refusal(reason: Str) -> CommandResult {
  CommandResult { exit_code: 2, stderr: "survey-returns: {reason}\n" }
}

test "tonnage is totaled by stope and contractor" with scenarios {
  report = """
    Messages: 2 counted, 0 resent, 0 refused
    Rows: 4 accepted, 0 rejected

    Tonnes by stope
    Stope     Contractor    Sheets  Pickups     Total
    North 12  Acme         300.000   41.250   341.250
    North 12  Boyd           7.000    0.000     7.000
    North 12  (all)        307.000   41.250   348.250
    South 3   Acme        1200.500    0.000  1200.500
    South 3   (all)       1200.500    0.000  1200.500
    (all)     (all)       1507.500   41.250  1548.750

    Tonnes by contractor
    Contractor    Sheets  Pickups     Total
    Acme        1500.500   41.250  1541.750
    Boyd           7.000    0.000     7.000

    """
  with_mail([boyd, acme], () => {
    expect run_command("inbox stopes") == CommandResult { stdout: report }
  })
}

test "an empty mailbox has no tonnage" with scenarios {
  with_mail([], () => {
    run = run_command("inbox stopes")
    expect run.exit_code == 0 and run.stdout.contains("(all)  (all)        0.000    0.000  0.000\n")
  })
}

test "an input that can't be read gives no report" with scenarios {
  with_mail([acme], () => {
    write_file("clash", "{stope_register}\nEast 1,N12,")
    expect run_command("missing stopes") == refusal("missing: no such file or folder")
    expect run_command("inbox missing") == refusal("missing: no such file or folder")
    expect run_command("stopes stopes") == refusal("stopes: {mbox.FormatError {}}")
    expect run_command("inbox clash")
      == refusal("clash: row 5: \"n12\" already stands for stope North 12")
    write_file("undated", "stope,aliases\n")
    expect run_command("inbox undated") == refusal("undated: there's no \"fired\" column")
    expect run_command("inbox").exit_code == 2
  })
}

test "a reader that goes away ends the tool with 141" with scenarios {
  with_mail([acme], () => {
    process = start_command("inbox stopes")
    process.close_output()
    expect process.wait_for_exit(1m) == 141
  })
}
