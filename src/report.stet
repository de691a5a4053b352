// Writes the report that the planning engineer reads.
part omissions

import printf
import time { Date }
import unicode
import ./contractor { ContractorKey }
import ./csv_file { FileProblem }
import ./intake { Intake, ResentReturn, UnreadFile }
import ./mail { Refusal }
import ./month_end { Booked, Line, MonthEnd }
import ./subject { ReturnId, Subject }
import ./totals { Total, Totals }
import ./verdict { Rejection }

pub fn render(mailbox: Intake, month_end: read MonthEnd? = none) -> Text {
  totals = Totals.of(mailbox.ledger.accepted)
  names = contractor_names(mailbox)
  var sections: List<Text> = [
    summary(mailbox),
    stope_table(totals, month_end?.booked, names),
    contractor_table(totals, month_end?.booked, names),
  ]
  if month_end is some(month) { sections.push(comparison_table(month.lines, names)) }
  sections.append(omissions(mailbox, month_end, names))
  sections.join("\n")
}

fn summary(mailbox: Intake) -> Text {
  ledger = mailbox.ledger
  messages = "Messages: {ledger.counted.size} counted, {mailbox.resent.size} resent, {mailbox.refused.size} refused"
  rows = "Rows: {ledger.accepted.size} accepted, {ledger.rejected.size} rejected"
  period = mailbox.period else return "{messages}\n{rows}\n"
  """
    Weeks: {period.first} to {period.last}
    {messages}, {mailbox.for_other_weeks} for other weeks
    {rows}

    """
}

// Maps each contractor's key to its name as a `--same` spells it, or else as its first counted
// return did, in any week.
fn contractor_names(mailbox: Intake) -> Map<ContractorKey, Text> {
  var names = Map<ContractorKey, Text>()
  for named in mailbox.readable {
    _ = names.get_or_insert(named.contractor_key(), named.contractor_name)
  }

  names
}

fn stope_table(totals: Totals, booked: read Booked?, names: Map<ContractorKey, Text>) -> Text {
  var rows: List<List<Text>> = [["Stope", "Contractor", "Sheets", "Pickups", last_heading(booked)]]
  pairs = totals.by_stope_and_contractor.keys().sorted()
  for group in pairs.chunks_by(((stope, _)) => stope[..]) {
    stope = group[0].0
    for pair in group {
      total = totals.by_stope_and_contractor[pair]
      rows.push([stope, names[pair.1]] + figures(total, booked?.by_stope_and_contractor[pair]))
    }

    rows.push([stope, "(all)"] + figures(totals.by_stope[stope], booked?.by_stope[stope]))
  }

  rows.push(["(all)", "(all)"] + figures(totals.overall, booked?.overall))
  "Tonnes by stope\n" + unicode.format_table(rows, [:left, :left, :right, :right, :right])
}

fn contractor_table(totals: Totals, booked: read Booked?, names: Map<ContractorKey, Text>) -> Text {
  var rows: List<List<Text>> = [["Contractor", "Sheets", "Pickups", last_heading(booked)]]
  for key in totals.by_contractor.keys().sorted() {
    rows.push([names[key]] + figures(totals.by_contractor[key], booked?.by_contractor[key]))
  }

  "Tonnes by contractor\n" + unicode.format_table(rows, [:left, :right, :right, :right])
}

fn comparison_table(lines: [Line], names: Map<ContractorKey, Text>) -> Text {
  var rows: List<List<Text>> = [
    ["Week", "Contractor", "Stope", "Check", "Sheets", "Pickups", "Difference", "Booked"],
  ]
  in_order = lines.sorted_by(line => (report_order(line.key.return_id), line.key.stope[..]))
  for line in in_order {
    difference: Text = match line.check {
      :sheet_only | :log_only => "-"
      :agrees | :differs => tonnes(line.total.pickups - line.total.sheets)
    }

    rows.push([
      "{line.key.return_id.week}",
      names[line.key.return_id.contractor],
      line.key.stope,
      line.check.words,
      tonnes(line.total.sheets),
      tonnes(line.total.pickups),
      difference,
      tonnes(line.booked),
    ])
  }

  "Sheets against pickups\n"
    + unicode.format_table(rows, [:left, :left, :left, :left, :right, :right, :right, :right])
}

// Returns are listed by week, and then by contractor.
fn report_order(id: ReturnId) -> (Date, Str) { (id.week.last_day, id.contractor.folded[..]) }

fn last_heading(booked: read Booked?) -> Text {
  if booked is none { "Total" } else { "Booked" }
}

fn figures(total: Total, booked: i128?) -> List<Text> {
  [tonnes(total.sheets), tonnes(total.pickups), tonnes(booked else (total.sheets + total.pickups))]
}

fn tonnes(kilograms: i128) -> Text {
  if kilograms < 0 { return "-{tonnes(-kilograms)}" }
  "{kilograms / 1000}.{Int(kilograms % 1000).zero_pad(3)}"
}

expect tonnes(0) == "0.000" and tonnes(41_050) == "41.050"
expect tonnes(-1) == "-0.001" and tonnes(-41_050) == "-41.050"
