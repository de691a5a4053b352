// Which of a return's files are read, which are only listed, and which refuse it.
import server/scenarios { CommandResult }
import ../main { run_main }
import ../testing/samples { file, folder_data, log_of, mailbox, message, sheet_of }

test "a return needs a sheet or a log, and each CSV file needs its name and its columns"
    with scenarios {
  title = "Survey return: Acme, 2026-W10"
  inbox = mailbox([
    message(title, [file("invoice.pdf", "%PDF", "application/pdf")]),
    message(title, [sheet_of("S3,1"), file("loads.csv", "stope,tonnes\nS3,2")]),
    message(title, [
      sheet_of("S3,1"),
      file("pickups.csv", "stope,tonnes\nS3,2"),
      file("tonnage.xlsx", "PK", "application/zip"),
    ]),
    message(title, [file("tonnage.csv", "stope,tonnes,Tonnage\nS3,1,1")]),
    message(title, [
      file("tonnage.csv", "Tonnage:,Truck,STOPE\n100,T1,S3"),
      file("Pick-ups.csv", "stope,Pickup_Date,tonnes\nS3,2026-03-05,99"),
    ]),
  ])
  report = """
    Messages: 1 counted, 0 resent, 4 refused
    Rows: 2 accepted, 0 rejected

    Tonnes by stope
    Stope    Contractor   Sheets  Pickups    Total
    South 3  Acme        100.000   99.000  199.000
    South 3  (all)       100.000   99.000  199.000
    (all)    (all)       100.000   99.000  199.000

    Tonnes by contractor
    Contractor   Sheets  Pickups    Total
    Acme        100.000   99.000  199.000

    Refused messages
      message 1 "Survey return: Acme, 2026-W10": no tonnage sheet or pickup log is attached
      message 2 "Survey return: Acme, 2026-W10": loads.csv: its name has neither "tonnage" nor "pickup"
      message 3 "Survey return: Acme, 2026-W10": pickups.csv: there's no "date" column
      message 4 "Survey return: Acme, 2026-W10": tonnage.csv: there's more than one "tonnes" column

    """
  expect run_main(inbox) == CommandResult { exit_code: 1, stdout: report }
}

test "a logo is ignored, and a photo, an unnamed file and an attached return are only listed"
    with scenarios {
  older = """
    Subject: Survey return: Boyd, 2026-W10
    Content-Type: text/csv; name=tonnage.csv

    stope,tonnes
    S3,900
    """
  inbox = mailbox([
    folder_data,
    message("Survey return: Acme, 2026-W10", [
      sheet_of("S3,100"),
      file("IMG_0412.jpeg", "JFIF", "image/jpeg"),
      "Content-Type: image/png; name=logo.png\nContent-ID: <logo@acme.example>\n\nPNG",
      "Content-Type: application/zip\nContent-Disposition: attachment\n\nPK",
      "Content-Type: message/rfc822; name=old.eml\n\n{older}",
    ]),
  ])
  report = """
    Messages: 1 counted, 0 resent, 0 refused
    Rows: 1 accepted, 0 rejected

    Tonnes by stope
    Stope    Contractor   Sheets  Pickups    Total
    South 3  Acme        100.000    0.000  100.000
    South 3  (all)       100.000    0.000  100.000
    (all)    (all)       100.000    0.000  100.000

    Tonnes by contractor
    Contractor   Sheets  Pickups    Total
    Acme        100.000    0.000  100.000

    Attachments that weren't read
      message 1 (Acme, 2026-W10), IMG_0412.jpeg: it isn't a tonnage sheet or a pickup log
      message 1 (Acme, 2026-W10), (unnamed): it isn't a tonnage sheet or a pickup log
      message 1 (Acme, 2026-W10), old.eml: it isn't a tonnage sheet or a pickup log

    """
  expect run_main(inbox) == CommandResult { exit_code: 1, stdout: report }
}

test "a subject, a sheet and a log are each decoded from their own encoding" with scenarios {
  sheet =
    file("tonnage.csv", "\u{feff}stope,tonnes\r\nCôte 1,120.5\r\n", "application/vnd.ms-excel")
  log = """
    Content-Type: text/csv; charset=iso-8859-1; name=pickups
    Content-Transfer-Encoding: quoted-printable

    stope,date,tonnes
    C=D4TE 1,2026-03-05,11=
    9.25
    """
  title = "Fwd: =?utf-8?Q?Survey_return:_B=C3=A9ton,?=\n 2026-W10"
  stopes = "stope,aliases,fired\nCôte 1,,2026-03-04\n"
  report = """
    Messages: 1 counted, 0 resent, 0 refused
    Rows: 2 accepted, 0 rejected

    Tonnes by stope
    Stope   Contractor   Sheets  Pickups    Total
    Côte 1  Béton       120.500  119.250  239.750
    Côte 1  (all)       120.500  119.250  239.750
    (all)   (all)       120.500  119.250  239.750

    Tonnes by contractor
    Contractor   Sheets  Pickups    Total
    Béton       120.500  119.250  239.750

    """
  expect run_main(mailbox([message(title, [sheet, log])]), stopes: stopes)
    == CommandResult { stdout: report }
}

test "a file's name may have slashes" with scenarios {
  inbox = mailbox([
    message("Survey return: Acme, 2026-W10", [
      file("Tonnage 09/03/2026.csv", "stope,tonnes\nSouth 3,100\nEast 9,20"),
      file("Pickups w/e 8 March.csv", "stope,date,tonnes\nS3,2026-03-05,99"),
    ]),
    message("Survey return: Boyd, 2026-W10", [
      file("T1/pickups.csv", "stope,date,tonnes,truck\nN12,2026-03-05,40,T1"),
      file("T2/pickups.csv", "stope,date,tonnes,truck\nN12,2026-03-05,40,T2"),
    ]),
    message("Survey return: Cole, 2026-W10", [
      sheet_of("S3,70"),
      file("Pickups 09/03/2026.xlsx", "PK"),
    ]),
  ])
  report = """
    Weeks: 2026-W10 to 2026-W10
    Messages: 2 counted, 0 resent, 1 refused, 0 for other weeks
    Rows: 4 accepted, 1 rejected

    Tonnes by stope
    Stope     Contractor   Sheets  Pickups   Booked
    North 12  Boyd          0.000   80.000   80.000
    North 12  (all)         0.000   80.000   80.000
    South 3   Acme        100.000   99.000  100.000
    South 3   (all)       100.000   99.000  100.000
    (all)     (all)       100.000  179.000  180.000

    Tonnes by contractor
    Contractor   Sheets  Pickups   Booked
    Acme        100.000   99.000  100.000
    Boyd          0.000   80.000   80.000

    Sheets against pickups
    Week      Contractor  Stope     Check      Sheets  Pickups  Difference   Booked
    2026-W10  Acme        South 3   agrees    100.000   99.000      -1.000  100.000
    2026-W10  Boyd        North 12  log only    0.000   80.000           -   80.000

    Rows that name no known stope
      message 1 (Acme, 2026-W10), Tonnage 09/03/2026.csv row 3: 20.000 t from "East 9"

    Refused messages
      message 3 "Survey return: Cole, 2026-W10": Pickups 09/03/2026.xlsx: it isn't a CSV file

    """
  expect run_main(inbox, "--reconcile 2026-W10") == CommandResult { exit_code: 1, stdout: report }
}

test "a name that could be a sheet's in a folder of pickups refuses the return" with scenarios {
  log = "stope,date,tonnes\nS3,2026-03-05,100"
  inbox = mailbox([
    message("Survey return: Acme, 2026-W10", [
      sheet_of("S3,100"),
      file("Pickup/tonnage log.csv", log),
    ]),
    message("Survey return: Acme, 2026-W10", [
      file("out/tonnage.csv", "stope,tonnes\nS3,100"),
      file("tonnage/pickups.csv", log),
    ]),
  ])
  report = """
    Weeks: 2026-W10 to 2026-W10
    Messages: 1 counted, 0 resent, 1 refused, 0 for other weeks
    Rows: 2 accepted, 0 rejected

    Tonnes by stope
    Stope    Contractor   Sheets  Pickups   Booked
    South 3  Acme        100.000  100.000  100.000
    South 3  (all)       100.000  100.000  100.000
    (all)    (all)       100.000  100.000  100.000

    Tonnes by contractor
    Contractor   Sheets  Pickups   Booked
    Acme        100.000  100.000  100.000

    Sheets against pickups
    Week      Contractor  Stope    Check    Sheets  Pickups  Difference   Booked
    2026-W10  Acme        South 3  agrees  100.000  100.000       0.000  100.000

    Refused messages
      message 1 "Survey return: Acme, 2026-W10": Pickup/tonnage log.csv: its name could be a sheet's or a log's

    """
  expect run_main(inbox, "--reconcile 2026-W10") == CommandResult { exit_code: 1, stdout: report }
}

test "a renamed copy of a file counts once" with scenarios {
  messages = [
    message("Survey return: Acme, 2026-W10", [
      sheet_of("N12,100"),
      file("tonnage (1).csv", "stope,tonnes\nN12,100\n"),
      file("tonnage (2).csv", "Stope,Tonnes\r\n\r\n N12 ,100\r\n"),
    ]),
  ]
  report = """
    Messages: 1 counted, 0 resent, 0 refused
    Rows: 1 accepted, 0 rejected

    Tonnes by stope
    Stope     Contractor   Sheets  Pickups    Total
    North 12  Acme        100.000    0.000  100.000
    North 12  (all)       100.000    0.000  100.000
    (all)     (all)       100.000    0.000  100.000

    Tonnes by contractor
    Contractor   Sheets  Pickups    Total
    Acme        100.000    0.000  100.000

    Attachments that weren't read
      message 1 (Acme, 2026-W10), tonnage (1).csv: it was attached again, and counted once
      message 1 (Acme, 2026-W10), tonnage (2).csv: it was attached again, and counted once

    """
  expect run_main(mailbox(messages)) == CommandResult { exit_code: 1, stdout: report }
}

test "a file isn't a copy if it has another truck, kind or return" with scenarios {
  messages = [
    message("Survey return: Acme, 2026-W10", [
      file("pickups-a.csv", "stope,date,tonnes,truck\nN12,2026-03-05,40,T1\n"),
      file("pickups-b.csv", "stope,date,tonnes,truck\nN12,2026-03-05,40,T2\n"),
      file("tonnage.csv", "stope,date,tonnes,truck\nN12,2026-03-05,40,T1\n"),
    ]),
    message("Survey return: Boyd, 2026-W10", [
      file("pickups-a.csv", "stope,date,tonnes,truck\nN12,2026-03-05,40,T1\n"),
    ]),
  ]
  report = """
    Messages: 2 counted, 0 resent, 0 refused
    Rows: 4 accepted, 0 rejected

    Tonnes by stope
    Stope     Contractor  Sheets  Pickups    Total
    North 12  Acme        40.000   80.000  120.000
    North 12  Boyd         0.000   40.000   40.000
    North 12  (all)       40.000  120.000  160.000
    (all)     (all)       40.000  120.000  160.000

    Tonnes by contractor
    Contractor  Sheets  Pickups    Total
    Acme        40.000   80.000  120.000
    Boyd         0.000   40.000   40.000

    """
  expect run_main(mailbox(messages)) == CommandResult { stdout: report }
}

test "a signed PDF beside its CSV file is listed, and the return counts" with scenarios {
  messages = [
    message("Survey return: Acme, 2026-W10", [
      file("Tonnage signed.PDF", "%PDF-1.4\n", "application/pdf"),
      sheet_of("N12,100"),
      file("invoice.pdf", "%PDF-1.4\n", "application/pdf"),
    ]),
    message("Survey return: Acme, 2026-W10", [sheet_of("N12,100")]),
  ]
  report = """
    Messages: 1 counted, 1 resent, 0 refused
    Rows: 1 accepted, 0 rejected

    Tonnes by stope
    Stope     Contractor   Sheets  Pickups    Total
    North 12  Acme        100.000    0.000  100.000
    North 12  (all)       100.000    0.000  100.000
    (all)     (all)       100.000    0.000  100.000

    Tonnes by contractor
    Contractor   Sheets  Pickups    Total
    Acme        100.000    0.000  100.000

    Resent returns
      message 2 (Acme, 2026-W10): already counted from message 1, with the same rows

    Attachments that weren't read
      message 1 (Acme, 2026-W10), Tonnage signed.PDF: it isn't a CSV file
      message 1 (Acme, 2026-W10), invoice.pdf: it isn't a tonnage sheet or a pickup log

    """
  expect run_main(mailbox(messages)) == CommandResult { exit_code: 1, stdout: report }
}

test "a PDF with no CSV file of its kind, or a workbook, refuses the return" with scenarios {
  messages = [
    message("Survey return: Acme, 2026-W10", [
      sheet_of("N12,100"),
      file("pickups.pdf", "%PDF-1.4\n", "application/pdf"),
    ]),
    message("Survey return: Acme, 2026-W10", [sheet_of("N12,100"), file("tonnage.xlsx", "PK\n")]),
    message("Survey return: Acme, 2026-W10", [
      sheet_of("N12,100"),
      log_of("N12,2026-03-05,60\nN12,2026-03-06,40"),
      file("pickups.pdf", "%PDF-1.4\n", "application/pdf"),
    ]),
  ]
  report = """
    Messages: 1 counted, 0 resent, 2 refused
    Rows: 3 accepted, 0 rejected

    Tonnes by stope
    Stope     Contractor   Sheets  Pickups    Total
    North 12  Acme        100.000  100.000  200.000
    North 12  (all)       100.000  100.000  200.000
    (all)     (all)       100.000  100.000  200.000

    Tonnes by contractor
    Contractor   Sheets  Pickups    Total
    Acme        100.000  100.000  200.000

    Refused messages
      message 1 "Survey return: Acme, 2026-W10": pickups.pdf: it isn't a CSV file
      message 2 "Survey return: Acme, 2026-W10": tonnage.xlsx: it isn't a CSV file

    Attachments that weren't read
      message 3 (Acme, 2026-W10), pickups.pdf: it isn't a CSV file

    """
  expect run_main(mailbox(messages)) == CommandResult { exit_code: 1, stdout: report }
}
