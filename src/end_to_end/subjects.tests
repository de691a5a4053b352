// Which contractor and week a subject names.
import server/scenarios { CommandResult }
import ../main { run_main }
import ../testing/samples { mailbox, message, sheet_of }

test "a return is resent even if its apostrophe curls or its dash grows" with scenarios {
  inbox = mailbox([
    message("Survey return: O'Brien, 2026-W10", [sheet_of("S3,100")]),
    message("Survey return: O’Brien, 2026-W10", [sheet_of("S3,100")]),
    message("Survey return: O‘Brien, 2026-W11", [sheet_of("S3,50")]),
    message("Survey return: OBrien, 2026-W10", [sheet_of("S3,7")]),
    message("Survey return: Smith-Lee, 2026-W10", [sheet_of("N12,30")]),
    message("Survey return: Smith–Lee, 2026-W10", [sheet_of("N12,31")]),
  ])
  report = """
    Messages: 4 counted, 2 resent, 0 refused
    Rows: 4 accepted, 0 rejected

    Tonnes by stope
    Stope     Contractor   Sheets  Pickups    Total
    North 12  Smith-Lee    30.000    0.000   30.000
    North 12  (all)        30.000    0.000   30.000
    South 3   O'Brien     150.000    0.000  150.000
    South 3   OBrien        7.000    0.000    7.000
    South 3   (all)       157.000    0.000  157.000
    (all)     (all)       187.000    0.000  187.000

    Tonnes by contractor
    Contractor   Sheets  Pickups    Total
    O'Brien     150.000    0.000  150.000
    OBrien        7.000    0.000    7.000
    Smith-Lee    30.000    0.000   30.000

    Resent returns
      message 2 (O’Brien, 2026-W10): already counted from message 1, with the same rows
      message 6 (Smith–Lee, 2026-W10): already counted from message 5, but the rows differ

    """
  expect run_main(inbox) == CommandResult { exit_code: 1, stdout: report }
}

test "a miswritten week doesn't give way to a quoted subject's" with scenarios {
  was = "(was: Survey return: Acme, 2026-W10)"
  inbox = mailbox([
    message("Survey return: Acme, 2026 W11 {was}", [sheet_of("S3,50.5")]),
    message("Survey return: Acme, 2026–W11 {was}", [sheet_of("S3,50.5")]),
    message("Survey return: Acme, last week {was}", [sheet_of("S3,50.5")]),
    message("Re: Survey return: overdue - Survey return: Acme, 2026-W10", [sheet_of("S3,100")]),
    message("Survey return: Acme, 2026-W11 {was}", [sheet_of("S3,50.5")]),
  ])
  report = """
    Weeks: 2026-W10 to 2026-W10
    Messages: 1 counted, 0 resent, 3 refused, 1 for other weeks
    Rows: 1 accepted, 0 rejected

    Tonnes by stope
    Stope    Contractor   Sheets  Pickups   Booked
    South 3  Acme        100.000    0.000  100.000
    South 3  (all)       100.000    0.000  100.000
    (all)    (all)       100.000    0.000  100.000

    Tonnes by contractor
    Contractor   Sheets  Pickups   Booked
    Acme        100.000    0.000  100.000

    Sheets against pickups
    Week      Contractor  Stope    Check        Sheets  Pickups  Difference   Booked
    2026-W10  Acme        South 3  sheet only  100.000    0.000           -  100.000

    Refused messages
      message 1 "Survey return: Acme, 2026 W11 (was: Survey return: Acme, 2026-W10)": the subject isn't like "Survey return: Acme Haulage, 2026-W10"
      message 2 "Survey return: Acme, 2026–W11 (was: Survey return: Acme, 2026-W10)": the subject isn't like "Survey return: Acme Haulage, 2026-W10"
      message 3 "Survey return: Acme, last week (was: Survey return: Acme, 2026-W10)": the subject isn't like "Survey return: Acme Haulage, 2026-W10"

    """
  expect run_main(inbox, "--reconcile 2026-W10") == CommandResult { exit_code: 1, stdout: report }
}
