// survey-returns [--reconcile PERIOD [--tolerance PERCENT]] [--same OTHER=NAME]... MAILBOX REGISTER
import cli
import io
import system
import extra/mbox
import ./comparison { Tolerance, usual_tolerance }
import ./intake { Intake }
import ./mail
import ./month_end { MonthEnd }
import ./period { Period }
import ./register { Register }
import ./report
import ./run_on
import ./spellings { Same, Spellings }
import ./spreadsheet

// Totals the tonnage in contractors' survey returns by stope and contractor, and lists what it
// leaves out.
data Options {
  mailbox: cli.File,  // the saved mailbox, in mbox format
  register: cli.File,  // the stope register, a CSV file with the columns stope, aliases and fired
  reconcile: Period?,  // do a month end for these weeks, such as 2026-W10..2026-W13
  tolerance: Tolerance?,  // how far pickups may be from sheets (2 if not given)
  same: List<Same>,  // show a contractor's other spelling under this name, as in "Acme Ltd=Acme"
} where tolerance is none or reconcile is not none, "--tolerance needs --reconcile"

Options is cli.Cli {
  mailbox as "MAILBOX"
  register as "REGISTER"
  reconcile as "--reconcile PERIOD"
  tolerance as "--tolerance PERCENT"
  same as "--same OTHER=NAME"
}

type BadInput { message: Text }

fn read_register(path: Path) -> Register {
  register.parse(io.read_text(path)) catch failure {
    message: Text = match failure {
      io.Error(error) => error.unquoted()
      spreadsheet.Error(error) => "{path}: {error.message()}"
      register.InvalidRow(row) => "{path}: {row.message()}"
    }

    fail BadInput { message }
  }
}

fn read_mailbox(
  path: Path,
  take stopes: Register,
  period: Period?,
  take names: Spellings,
) -> Intake {
  var mailbox = Intake(stopes, period, names), reader = mbox.Reader.new()
  reader.max_message_bytes = system.no_limit
  {
    var file = io.reader(path), is_first = true
    while reader.next(() => file.next()) is some(saved) {
      for email in run_on.split(saved) {
        if not (is_first and mail.is_folder_data(email)) { mailbox.add(email) }
        is_first = false
      }
    }
  } catch failure {
    message: Text = if failure is io.Error(error) { error.unquoted() } else { "{path}: {failure}" }
    fail BadInput { message }
  }

  mailbox
}

// cli counts the operands before it reads any value. So a `--same` that has lost its value, or the
// quotes around it, would be blamed on them.
fn report_usage(error: cli.Error) -> u8 {
  words = Env.args()
  has_bad_same = any at in 1..words.size {
    words[at - 1] == "--same" and Same.read(words[at]) is none
  }

  if error.reason is :too_few | :too_many and has_bad_same {
    return cli.report(cli.invalid("survey-returns", "--same {system.unquoted_line(Same.misfit)}"))
  }

  cli.report(error)
}

fn main() -> u8 {
  options = cli.read<Options>("survey-returns") catch error { return report_usage(error) }
  names = Spellings.of(options.same) catch clash {
    return cli.report(cli.invalid("survey-returns", clash.message()))
  }

  mailbox = read_mailbox(
    options.mailbox.path(),
    read_register(options.register.path()),
    options.reconcile,
    names,
  ) catch input {
    return io.report(2, "survey-returns: {system.unquoted_line(input.message)}")
  }

  month = MonthEnd.of(mailbox, options.tolerance else usual_tolerance)
  io.with_stdout(add => add(report.render(mailbox, month))) catch error {
    return io.report(3, "survey-returns: the report is incomplete: {error}")
  }

  if mailbox.left_nothing_out() and (month?.is_settled() else true) { 0 } else { 1 }
}
