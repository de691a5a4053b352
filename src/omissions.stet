// The sections that list what was left out of the totals.
part of report

table Section   | title: Str {
  missing       | "Missing returns"
  unknown_stope | "Rows that name no known stope"
  before_firing | "Rows from before the stope was fired"
  outside_week  | "Rows dated outside the return's week"
  unreadable    | "Rows that couldn't be read"
  resent        | "Resent returns"
  refused       | "Refused messages"
  unread_files  | "Attachments that weren't read"
}

fn omissions(
  mailbox: Intake,
  month_end: read MonthEnd?,
  names: Map<ContractorKey, Text>,
) -> List<Text> {
  var lines = List<(Section, Text)>()
  if month_end is some(month) {
    for id in month.missing.keys().sorted_by(id => report_order(id)) {
      lines.push((:missing, "{names[id.contractor]}, {id.week}"))
    }
  }

  for row in mailbox.ledger.rejected {
    (section, reason) = describe_rejection(row.reason)
    lines.push(
      (section, "{origin(row.message, row.subject)}, {row.file} row {row.number}: {reason}")
    )
  }

  for again in mailbox.resent { lines.push((:resent, describe_resent(again))) }
  for refused in mailbox.refused {
    reason = describe_refusal(refused.reason)
    lines.push((:refused, "message {refused.message} \"{refused.subject_line}\": {reason}"))
  }

  for unread in mailbox.unread_files { lines.push((:unread_files, describe_unread(unread))) }

  Section.all.filter_map(section => {
    var body = ""

    // Contractors wrote parts of these lines, which mustn't drive the terminal or forge a line.
    for (within, line) in lines {
      if within == section { body += "  {printf.replace_control_chars(line)}\n" }
    }

    if body.is_empty() { none } else { "{section.title}\n{body}" }
  })
}

fn origin(message: Int, named: Subject) -> Text {
  "message {message} ({named.own_spelling()}, {named.week})"
}

fn describe_rejection(reason: Rejection) -> (Section, Text) {
  match reason {
    :unknown_stope(haul) => (:unknown_stope, "{tonnes(haul.weight)} t from \"{haul.stope}\"")
    :before_firing(stope, fired, day, haul) => {
      drawn: Text = if day is some(date) { "on {date}" } else { "that week" }
      firing: Text = if fired is some(date) { "fired {date}" } else { "not fired yet" }
      (:before_firing, "{tonnes(haul.weight)} t from {stope} {drawn}, {firing}")
    }
    :outside_week(stope, day, haul) =>
      (:outside_week, "{tonnes(haul.weight)} t from {stope} on {day}")
    :unreadable(:wrong_cell_count) => (:unreadable, "it doesn't have one cell for each heading")
    :unreadable(:bad_tonnes(cell)) => (:unreadable, "\"{cell}\" isn't a tonnage such as 1250.125")
    :unreadable(:bad_date(cell)) => (:unreadable, "\"{cell}\" isn't a date such as 2026-03-02")
  }
}

fn describe_resent(again: ResentReturn) -> Text {
  rows = if again.resent.has_same_rows { "with the same rows" } else { "but the rows differ" }
  "{origin(again.message, again.subject)}: already counted from message {again.resent.original}, {rows}"
}

fn describe_refusal(reason: Refusal) -> Text {
  match reason {
    :deleted => "it's marked as deleted"
    :bad_subject => "the subject isn't like \"Survey return: Acme Haulage, 2026-W10\""
    :damaged(:malformed(problem)) => "it's damaged: {problem}"
    :damaged(:buried_file) =>
      "it's damaged: a tonnage sheet or pickup log has run into another part"
    :damaged(:cut_short) => "it's damaged: it stops in the middle of a line"
    :no_files => "no tonnage sheet or pickup log is attached"
    :bad_file(name, problem) => "{name}: {describe_file_problem(problem)}"
  }
}

fn describe_file_problem(problem: FileProblem) -> Text {
  match problem {
    :unknown_kind => "its name has neither \"tonnage\" nor \"pickup\""
    :unclear_kind => "its name could be a sheet's or a log's"
    :not_csv => "it isn't a CSV file"
    :undecodable(error) => error.message
    :bad_layout(error) => error.message()
  }
}

fn describe_unread(unread: UnreadFile) -> Text {
  reason = match unread.file.reason {
    :unrelated => "it isn't a tonnage sheet or a pickup log"
    :attached_twice => "it was attached again, and counted once"
    :not_csv => describe_file_problem(:not_csv)
  }

  "{origin(unread.message, unread.subject)}, {unread.file.name}: {reason}"
}
