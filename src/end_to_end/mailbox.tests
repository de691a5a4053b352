// What mail programs leave in a mailbox: their own data, deleted mail, and saves that stopped.
import server/scenarios { CommandResult }
import ../main { acme, boyd, run_main }
import ../testing/letters
import ../testing/model
import ../testing/samples { folder_data, from_line, mailbox, message, sheet_of }

test "a mail program's own data is passed over only at the start" with scenarios {
  later: List<Text> = if each(true, false) { [boyd, folder_data] } else { [folder_data, boyd] }
  inbox = mailbox([folder_data] + later)
  expect run_main(inbox).stdout.starts_with("Messages: 1 counted, 0 resent, 1 refused\n")
}

test "a return is never taken for a mail program's own data" with scenarios {
  inbox = mailbox(["X-IMAP: 1 2\n{boyd}"])
  expect run_main(inbox).stdout.starts_with("Messages: 1 counted, 0 resent, 0 refused\n")
}

test "a return that's deleted in Gmail, or in Thunderbird on IMAP, gives way to its correction"
    with scenarios {
  (from_acme, from_boyd) = ("Survey return: Acme, 2026-W10", "Survey return: Boyd, 2026-W10")
  was_read = "X-Mozilla-Status: 0001\n"
  inbox = mailbox([
    "X-Gmail-Labels: Opened,Trash,Category Personal\n" + message(from_acme, [sheet_of("S3,900")]),
    "X-Gmail-Labels: Inbox,Trash haulage,Mine/Trash\n" + message(from_acme, [sheet_of("S3,100")]),
    "{was_read}X-Mozilla-Status2: 10200000\n" + message(from_boyd, [sheet_of("N12,800")]),
    "{was_read}X-Mozilla-Status2: 10000000\n" + message(from_boyd, [sheet_of("N12,80")]),
  ])
  report = """
    Messages: 2 counted, 0 resent, 2 refused
    Rows: 2 accepted, 0 rejected

    Tonnes by stope
    Stope     Contractor   Sheets  Pickups    Total
    North 12  Boyd         80.000    0.000   80.000
    North 12  (all)        80.000    0.000   80.000
    South 3   Acme        100.000    0.000  100.000
    South 3   (all)       100.000    0.000  100.000
    (all)     (all)       180.000    0.000  180.000

    Tonnes by contractor
    Contractor   Sheets  Pickups    Total
    Acme        100.000    0.000  100.000
    Boyd         80.000    0.000   80.000

    Refused messages
      message 1 "Survey return: Acme, 2026-W10": it's marked as deleted
      message 3 "Survey return: Boyd, 2026-W10": it's marked as deleted

    """
  expect run_main(inbox) == CommandResult { exit_code: 1, stdout: report }
}

test "a return that's saved after a message that was cut short is counted as its own"
    with scenarios {
  addressed = acme.replace("W10\n", "W10\nTo: planning@mine.example\n")
  (cut, _) = addressed.cut_text(each("@mine", "figures"))
  inbox = mailbox([copy cut]).trim_suffix("\n") + mailbox([boyd, acme])
  printed = run_main(inbox).stdout
  expect printed.starts_with("Messages: 2 counted, 0 resent, 1 refused\n")
  expect printed.contains("Acme        1500.500   41.250  1541.750\nBoyd           7.000")
}

// The model doesn't know why a message that's cut just anywhere is refused.
fn without_first_message(lines: [Text]) -> List<Text> {
  lines.filter(line => not line.starts_with("  message 1 \""))
}

test "wherever a save was cut short, the mail that's saved after it is read as usual" (
  first: letters.Letter,
  position: u16,
  steps: List<letters.Step>,
) with scenarios {
  cut = letters.Letter { ..first, fault: :cut_short }
  later = letters.from_steps(steps)
  saved = letters.mailbox([cut])
  lost = 1 + Int(position) % cut.mail().size
  inbox = concat([saved[..saved.size - lost], letters.mailbox(later)])
  printed = run_main(inbox, stopes: letters.stope_register).stdout
  expect without_first_message(model.unpadded(printed))
    == without_first_message(model.report([cut] + later))
}

// A return whose sheet isn't encoded, after a part with this text.
fn plain_return(title: Str, boundary: Str, text: Str, rows: Str) -> Text {
  sheet = "Content-Type: text/csv; name=tonnage.csv\n\nstope,tonnes\n{rows}"
  message("Survey return: {title}", ["\n{text}", sheet]).replace("cut", boundary)
}

// Saves the message as far as the end of `last`, which is in mid-line.
fn saved_until(last: Str, text: Str) -> Text { mailbox([copy text]).cut_text(last).0 + last }

test "a save that stops just after a > doesn't take in the next return" with scenarios {
  older = """
    As you asked:

    >From planning@mine.example Mon Mar 16 07:00:00 2026
    From: planning@mine.example
    Subject: Survey return: Cole, 2026-W11

    Please send it.
    """
  inbox = saved_until(">", plain_return("Acme, 2026-W10", "b", "> Please", "S3,100"))
    + mailbox([
      plain_return("Boyd, 2026-W11", "b", "", "S3,50.5"),
      plain_return("Cole, 2026-W11", "b", older, "N12,30"),
    ])
    + saved_until(">", plain_return("Dunn, 2026-W10", "d", "> Please", "S3,7"))
    + mailbox([plain_return("Acme, 2026-W10", "e", "", "S3,100")])
  report = """
    Messages: 3 counted, 0 resent, 2 refused
    Rows: 3 accepted, 0 rejected

    Tonnes by stope
    Stope     Contractor   Sheets  Pickups    Total
    North 12  Cole         30.000    0.000   30.000
    North 12  (all)        30.000    0.000   30.000
    South 3   Acme        100.000    0.000  100.000
    South 3   Boyd         50.500    0.000   50.500
    South 3   (all)       150.500    0.000  150.500
    (all)     (all)       180.500    0.000  180.500

    Tonnes by contractor
    Contractor   Sheets  Pickups    Total
    Acme        100.000    0.000  100.000
    Boyd         50.500    0.000   50.500
    Cole         30.000    0.000   30.000

    Refused messages
      message 1 "Survey return: Acme, 2026-W10": it's damaged: a message ends before its closing boundary, so its last part may be truncated
      message 4 "Survey return: Dunn, 2026-W10": it's damaged: a message ends before its closing boundary, so its last part may be truncated

    """
  expect run_main(inbox) == CommandResult { exit_code: 1, stdout: report }
}

test "a save that stops inside a row doesn't take in a return whose From line has no date"
    with scenarios {
  dashed = saved_until("N12,", plain_return("Acme, 2026-W05", "b", "", "S3,100\nN12,5"))
    + mailbox([plain_return("Boyd, 2026-W10", "c", "", "S3,50.5")])
  bare = saved_until("N12,", plain_return("Cole, 2026-W10", "b", "", "S3,100\nN12,5"))
    + mailbox([plain_return("Dunn, 2026-W10", "b", "", "N12,30")])
  report = """
    Weeks: 2026-W10 to 2026-W10
    Messages: 2 counted, 0 resent, 1 refused, 1 for other weeks
    Rows: 2 accepted, 0 rejected

    Tonnes by stope
    Stope     Contractor  Sheets  Pickups  Booked
    North 12  Dunn        30.000    0.000  30.000
    North 12  (all)       30.000    0.000  30.000
    South 3   Boyd        50.500    0.000  50.500
    South 3   (all)       50.500    0.000  50.500
    (all)     (all)       80.500    0.000  80.500

    Tonnes by contractor
    Contractor  Sheets  Pickups  Booked
    Boyd        50.500    0.000  50.500
    Dunn        30.000    0.000  30.000

    Sheets against pickups
    Week      Contractor  Stope     Check       Sheets  Pickups  Difference  Booked
    2026-W10  Boyd        South 3   sheet only  50.500    0.000           -  50.500
    2026-W10  Dunn        North 12  sheet only  30.000    0.000           -  30.000

    Refused messages
      message 3 "Survey return: Cole, 2026-W10": it's damaged: a message ends before its closing boundary, so its last part may be truncated

    """
  inbox = dashed.replace(from_line, "From - ") + bare.replace(from_line, "From ")
  expect run_main(inbox, "--reconcile 2026-W10") == CommandResult { exit_code: 1, stdout: report }
}

test "a cut in a header parts the mail, and Postfix's field and a quote don't" with scenarios {
  quoting = """
    Subject: Re: figures

    They follow tomorrow.

    >{from_line}
    From: planning@mine.example
    Subject: Survey return: Cole, 2026-W10

    Please send it.

    """
  inbox = "{from_line}\nSubject: Survey return: Acme, 2026-W10\nTo: planning@mi" + mailbox([
    message("Survey return: Boyd, 2026-W10\nX-Mailbox-Line: {from_line}", [sheet_of("S3,50")]),
    quoting,
    message("Survey return: Cole, 2026-W10", [sheet_of("N12,30")]),
  ])
  report = """
    Messages: 2 counted, 0 resent, 2 refused
    Rows: 2 accepted, 0 rejected

    Tonnes by stope
    Stope     Contractor  Sheets  Pickups   Total
    North 12  Cole        30.000    0.000  30.000
    North 12  (all)       30.000    0.000  30.000
    South 3   Boyd        50.000    0.000  50.000
    South 3   (all)       50.000    0.000  50.000
    (all)     (all)       80.000    0.000  80.000

    Tonnes by contractor
    Contractor  Sheets  Pickups   Total
    Boyd        50.000    0.000  50.000
    Cole        30.000    0.000  30.000

    Refused messages
      message 1 "Survey return: Acme, 2026-W10": no tonnage sheet or pickup log is attached
      message 3 "Re: figures": the subject isn't like "Survey return: Acme Haulage, 2026-W10"

    """
  expect run_main(inbox) == CommandResult { exit_code: 1, stdout: report }
}
