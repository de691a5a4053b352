// Runs the command on generated mail, and compares its report with a plain model's.
import server/scenarios { CommandResult }
import ../main { run_main }
import ../testing/letters
import ../testing/model

fn run_main_with_letters(
  sent: [letters.Letter],
  month: model.Month? = none,
  pairs: [letters.Pair] = [],
) -> CommandResult {
  var options = pairs.map(pair => pair.option())
  if month is some(weeks) { options.push(weeks.options()) }
  run_main(letters.mailbox(sent), options.join(" "), letters.stope_register)
}

fn expect_models_report(
  sent: [letters.Letter],
  month: model.Month? = none,
  pairs: [letters.Pair] = [],
) {
  expected = model.report(sent, month, pairs)
  needs_attention = expected.any(line => line.starts_with("  ") or line.contains(" differs "))
  run = run_main_with_letters(sent, month, pairs)
  expect model.unpadded(run.stdout) == expected
  expect run.exit_code == (if needs_attention { 1 } else { 0 }) and run.stderr == ""
}

test "the command prints the model's report" (steps: List<letters.Step>) with scenarios {
  expect_models_report(letters.from_steps(steps))
}

type Margin = Int where 0 <= it <= 5
type Hundredths = Int where 0 <= it <= 10_000

// The period runs between two weeks that letters have, each moved later by its margin.
test "a month end is the model's" (
  steps: List<letters.Step>,
  paired: List<(letters.Letter, List<letters.Drawing>)>,
  ends: [(letters.Week, Margin); 2],
  tolerance: Hundredths?,
) with scenarios {
  sent =
    paired.map(((letter, drawings)) => letter.with_drawings(drawings)) + letters.from_steps(steps)
  weeks = ends.map(((week, margin)) => model.position(week) + margin).sorted()
  expect_models_report(sent, model.Month { first: weeks[0], last: weeks[1], tolerance })
}

// From 2026-W10 to 2027-W09, which leaves some letters on each side of it.
const long_month = model.Month { first: 9, last: 61 }

test "a report with --same is the model's" (
  steps: List<letters.Step>,
  paired: List<(letters.Letter, List<letters.Drawing>)>,
  drawn: [letters.Pair; 3],
  is_month_end: Bool,
) with scenarios {
  sent =
    paired.map(((letter, drawings)) => letter.with_drawings(drawings)) + letters.from_steps(steps)
  month: model.Month? = if is_month_end { long_month } else { none }
  expect_models_report(sent, month, letters.without_clashes(drawn))
}

// The table rows and missing returns that are the contractor's, in any spelling. It goes by the
// column, since a stope may have a contractor's name.
fn lines_for(contractor: letters.Contractor, printed: Str) -> List<List<Text>> {
  var found = List<List<Text>>()
  for section in printed.split_text("\n\n") {
    lines = section.lines()
    column = match lines[0] {
      "Tonnes by stope" | "Sheets against pickups" => 1
      "Tonnes by contractor" | "Missing returns" => 0
      else => continue
    }

    for line in lines[1..] {
      spaced = line.replace(", 20", "  20")  // This gives a missing return's week its own cell.
      cells: List<Text> =
        spaced.split_text("  ").map(cell => copy cell.trim()).filter(cell => cell != "")
      if contractor.spellings.has(cells[column]) { found.push(cells) }
    }
  }

  found
}

test "a name on the left is never shown, and other contractors' lines don't change" (
  paired: List<(letters.Letter, List<letters.Drawing>)>,
  drawn: [letters.Pair; 2],
  is_month_end: Bool,
) with scenarios {
  sent = paired.map(((letter, drawings)) => letter.with_drawings(drawings))
  pairs = letters.without_clashes(drawn)
  month: model.Month? = if is_month_end { long_month } else { none }
  before = run_main_with_letters(sent, month).stdout
  after = run_main_with_letters(sent, month, pairs).stdout
  for contractor in letters.Contractor.all {
    if pairs.any(pair => pair.left == contractor) {
      expect lines_for(contractor, after) == []
    } else if not pairs.any(pair => pair.right == contractor) {
      expect lines_for(contractor, after) == lines_for(contractor, before)
    }
  }
}
