// A plain model of the rules in SPEC.md and NOTES.md, which works out the whole report.
import extra/mime
import ./letters { Contractor, Fault, Form, Letter, Load, Pair, Week, Sheet, decimal }

// What a row says, or the words for why it can't be read.
type Reading = load(Load) | unreadable(Text)

data Counted { stope: Text, contractor: Contractor, week: Week, is_pickup: Bool, kilograms: Int }

// A month end. The weeks are positions in `calendar`, and the tolerance is in hundredths of a
// percent, or none for the usual one.
pub data Month { first: Int, last: Int, tolerance: Int? = none }

// How the command line asks for it.
pub fn Month.options(self) -> Text {
  period = "--reconcile {calendar[@first]}..{calendar[@last]}"
  given = @tolerance else return period
  "{period} --tolerance {given / 100}.{(given % 100).zero_pad(2)}"
}

pub const calendar: List<Text> = List.filled_by(53, at => "2026-W{(at + 1).zero_pad(2)}")
  + List.filled_by(52, at => "2027-W{(at + 1).zero_pad(2)}")

pub fn position(week: Week) -> Int { calendar.find(week.written) else panic("it has that week") }

// `first_spellings` and `reported` are of the whole mailbox, and the rest is of the month's weeks.
type Model {
  month: Month? = none,
  pairs: List<Pair> = [],
  for_other_weeks: Int = 0,
  first_spellings: Map<Contractor, Text> = Map(),
  reported: List<(Contractor, Int)> = [],
  early_pickups: List<(Week, Contractor, Text)> = [],
  returns: List<(Int, Letter)> = [],
  loads: List<Counted> = [],
  unknown: List<Text> = [],
  early: List<Text> = [],
  outside: List<Text> = [],
  unreadable: List<Text> = [],
  resent: List<Text> = [],
  refused: List<Text> = [],
  unread: List<Text> = [],
}

// There's an item for each line after the headings, which is none for a blank line.
fn readings(sheet: Sheet) -> List<Reading?> {
  var found = List<Reading?>()
  for lines in sheet.lines {
    match lines {
      :loads(loads) => for load in loads { found.push(read_load(sheet.form, load)) }
      :slip(:blank) => found.push(none)
      :slip(:negative) => found.push(:unreadable(`"-1" isn't a tonnage such as 1250.125`))
      :slip(:too_fine) => found.push(:unreadable(`"0.0005" isn't a tonnage such as 1250.125`))
      :slip(:bad_date) if sheet.form.has_dates =>
        found.push(:unreadable(`"5/3/26" isn't a date such as 2026-03-02`))
      :slip(:bad_date) => found.push(:load(Load { name: :east, day: none, kilograms: 1000 }))
      :slip(:extra_cell) => found.push(:unreadable("it doesn't have one cell for each heading"))
    }
  }

  found
}

fn read_load(form: Form, load: Load) -> Reading {
  if form == :log and load.day is none { return :unreadable(`"" isn't a date such as 2026-03-02`) }
  :load(if form.has_dates { load } else { Load { ..load, day: none } })
}

fn filled_lines(sheet: Sheet) -> List<Text> {
  sheet.csv().lines().map(line => copy line).filter(line => not line.replace(",", "").is_blank())
}

fn is_copy(letter: Letter, at: Int) -> Bool {
  sheet = letter.sheets[at]
  letter.sheets[..at].any(
    earlier => earlier.form.file == sheet.form.file and filled_lines(earlier) == filled_lines(sheet)
  )
}

// What the rows say, whichever files and lines they're in.
fn contents(letter: Letter) -> List<Text> {
  var sheets = List<Sheet>()
  for at, sheet in letter.sheets {
    if not is_copy(letter, at) { sheets.push(sheet) }
  }

  sheets.flat_map(sheet => readings(sheet).filter_map(reading => match try reading {
    :load(load) => "{sheet.form == :log} {load.name} {load.day?.written() else ""} {load.kilograms}"
    :unreadable(why) => why
  }))
}

// The earliest date in the row's other columns that's before its stope was fired.
fn early_date(sheet: Sheet, load: Load) -> Text? {
  fired = try load.name.fired
  dates = load.other_days[..sheet.other_headings.size].filter_map(day => day?.written())
  dates.filter(date => date < fired).min()
}

// Whose return it is, once `--same` has had its say.
fn Model.sender(self, letter: Letter) -> Contractor {
  @pairs.first_where(pair => pair.left == letter.contractor)?.right else letter.contractor
}

fn Model.add_load(edit self, place: Str, letter: Letter, sheet: Sheet, load: Load) {
  amount = "{place}: {decimal(load.kilograms)} t from"
  stope = load.name.stope else {
    @unknown.push("{amount} \"{load.name.written}\"")
    return
  }

  date = if sheet.form.has_dates { load.day?.written() } else { early_date(sheet, load) }
  drawn: Text = if date is some(day) { "on {day}" } else { "that week" }
  latest: Text = date else letter.week.sunday
  if sheet.form == :log and not (load.name.fired is some(fired) and fired <= latest) {
    @early_pickups.push((letter.week, @sender(letter), stope))
  }

  match load.name.fired {
    none => @early.push("{amount} {stope} {drawn}, not fired yet")
    some(fired) if latest < fired => @early.push("{amount} {stope} {drawn}, fired {fired}")
    some(_) if latest < letter.week.monday or latest > letter.week.sunday =>
      @outside.push("{amount} {stope} {drawn}")
    some(_) => @loads.push(Counted {
      stope,
      contractor: @sender(letter),
      week: letter.week,
      is_pickup: sheet.form == :log,
      kilograms: load.kilograms,
    })
  }
}

fn refusal(fault: Fault) -> Text {
  match fault {
    :cut_short => "it's damaged: {mime.RecoverableError.missing_final_boundary}"
    :deleted => "it's marked as deleted"
    :no_week => `the subject isn't like "Survey return: Acme Haulage, 2026-W10"`
    :workbook => "tonnage.xlsx: it isn't a CSV file"
    :no_date_column => `pickups.csv: there's no "date" column`
  }
}

fn Model.add(edit self, number: Int, letter: Letter) {
  week = position(letter.week)
  if letter.fault is none {
    _ = @first_spellings.get_or_insert(@sender(letter), letter.name())
    @reported.push((@sender(letter), week))
  }

  if @month is some(month)
      and letter.fault != :no_week
      and not (month.first <= week <= month.last) {
    @for_other_weeks += 1
    return
  }

  if letter.fault is some(fault) {
    @refused.push("message {number} \"{letter.subject()}\": {refusal(fault)}")
    return
  }

  origin = "message {number} ({letter.name()}, {letter.week.written})"
  for (earlier, first) in @returns {
    if @sender(first) != @sender(letter) or first.week != letter.week { continue }
    is_same = contents(first) == contents(letter)
    rows = if is_same { "with the same rows" } else { "but the rows differ" }
    @resent.push("{origin}: already counted from message {earlier}, {rows}")
    return
  }

  @returns.push((number, letter))
  again = "it was attached again, and counted once"
  for file, sheet in letter.sheets {
    if is_copy(letter, file) {
      @unread.push("{origin}, {letter.file_name(file)}: {again}")
      continue
    }

    for at, reading in readings(sheet) {
      place = "{origin}, {letter.file_name(file)} row {at + 2}"
      match reading {
        none => {}
        some(:unreadable(why)) => @unreadable.push("{place}: {why}")
        some(:load(load)) => @add_load(place, letter, sheet, load)
      }
    }
  }

  match letter.extra {
    none | some(:logo) => {}
    some(:invoice) =>
      @unread.push("{origin}, invoice.pdf: it isn't a tonnage sheet or a pickup log")
    some(:first_sheet_signed) =>
      @unread.push("{origin}, {letter.file_name(0)}.pdf: it isn't a CSV file")
    some(:first_sheet_again) => @unread.push("{origin}, {letter.file_name(0)}: {again}")
    some(:first_sheet_renamed) => @unread.push("{origin}, Copy of {letter.file_name(0)}: {again}")
  }
}

fn sheets_and_pickups(loads: [Counted]) -> (Int, Int) {
  pickups = loads.filter(load => load.is_pickup).sum(load => load.kilograms)
  (loads.sum(load => load.kilograms) - pickups, pickups)
}

fn has_rows(letter: Letter, is_log: Bool) -> Bool {
  letter.sheets.any(sheet => (sheet.form == :log) == is_log and filled_lines(sheet).size > 1)
}

// The Check and what's booked, for the loads of one return and stope.
fn Model.compare(self, month: Month, loads: [Counted]) -> (Text, Int) {
  load = loads[0]
  (_, letter) = @returns.first_where(
    ((_, sent)) => sent.week == load.week and @sender(sent) == load.contractor
  ) else panic("each load is from a counted return")
  (sheets, pickups) = sheets_and_pickups(loads)
  if not has_rows(letter, is_log: true) { return ("sheet only", sheets) }
  if not has_rows(letter, is_log: false) { return ("log only", pickups) }
  is_strict = @early_pickups.has((load.week, load.contractor, load.stope))

  // Differences are whole kilograms, so a part of one is of no use.
  allowed = if is_strict { 0 } else { sheets * (month.tolerance else 200) / 10_000 }
  if (pickups - sheets).abs() <= allowed {
    ("agrees", sheets)
  } else {
    ("differs", min(sheets, pickups))
  }
}

// The loads of each return and stope, in the third table's order.
fn by_line(loads: [Counted]) -> List<List<Counted>> {
  groups = loads.group_by(load => (position(load.week), Int(load.contractor), copy load.stope))
  groups.keys().sorted().map(key => copy groups[key])
}

fn Model.figures(self, loads: [Counted]) -> Text {
  (sheets, pickups) = sheets_and_pickups(loads)
  last = if @month is some(month) {
    by_line(loads).sum(own => @compare(month, own).1)
  } else {
    sheets + pickups
  }

  "{decimal(sheets)} {decimal(pickups)} {decimal(last)}"
}

fn Model.comparison_lines(self, month: Month) -> List<Text> {
  by_line(@loads).map(own => {
    (check, booked) = @compare(month, own)
    (sheets, pickups) = sheets_and_pickups(own)
    sign = if pickups < sheets { "-" } else { "" }
    gap: Text = if check.ends_with("only") { "-" } else { sign + decimal((pickups - sheets).abs()) }
    label = "{own[0].week.written} {@first_spellings[own[0].contractor]} {own[0].stope}"
    "{label} {check} {decimal(sheets)} {decimal(pickups)} {gap} {decimal(booked)}"
  })
}

fn Model.missing(self, month: Month) -> List<Text> {
  var lines = List<Text>()
  for week in month.first..=month.last {
    for contractor in Contractor.all {
      is_expected = [1, 2, 3, 4].any(back => @reported.has((contractor, week - back)))
      if is_expected and not @reported.has((contractor, week)) {
        lines.push("{@first_spellings[contractor]}, {calendar[week]}")
      }
    }
  }

  lines
}

fn Model.contractor_lines(self, label: Str, loads: [Counted]) -> List<Text> {
  Contractor.all.filter_map(contractor => {
    own = loads.filter(load => load.contractor == contractor)
    if own.is_empty() { none } else { "{label}{@first_spellings[contractor]} {@figures(own)}" }
  })
}

fn Model.report(self) -> List<Text> {
  rejected = @unknown.size + @early.size + @outside.size + @unreadable.size
  last_column = if @month is none { "Total" } else { "Booked" }
  var lines: List<Text> = [
    "Messages: {@returns.size} counted, {@resent.size} resent, {@refused.size} refused",
    "Rows: {@loads.size} accepted, {rejected} rejected",
    "",
    "Tonnes by stope",
    "Stope Contractor Sheets Pickups {last_column}",
  ]
  for stope in ["Côte", "East", "West"] {
    drawn = @loads.filter(load => load.stope == stope)
    lines.append(@contractor_lines("{stope} ", drawn))
    if not drawn.is_empty() { lines.push("{stope} (all) {@figures(drawn)}") }
  }

  lines.push("(all) (all) {@figures(@loads)}")
  lines.append(["", "Tonnes by contractor", "Contractor Sheets Pickups {last_column}"])
  lines.append(@contractor_lines("", @loads))
  if @month is some(month) {
    lines[0] += ", {@for_other_weeks} for other weeks"
    lines.insert(0, "Weeks: {calendar[month.first]} to {calendar[month.last]}")
    lines.append(["", "Sheets against pickups"])
    lines.push("Week Contractor Stope Check Sheets Pickups Difference Booked")
    lines.append(@comparison_lines(month))
    add_section(edit lines, "Missing returns", @missing(month))
  }

  add_section(edit lines, "Rows that name no known stope", @unknown)
  add_section(edit lines, "Rows from before the stope was fired", @early)
  add_section(edit lines, "Rows dated outside the return's week", @outside)
  add_section(edit lines, "Rows that couldn't be read", @unreadable)
  add_section(edit lines, "Resent returns", @resent)
  add_section(edit lines, "Refused messages", @refused)
  add_section(edit lines, "Attachments that weren't read", @unread)
  lines
}

fn add_section(edit lines: List<Text>, title: Str, listed: [Text]) {
  if listed.is_empty() { return }
  lines.append(["", title])
  lines.append(listed.map(line => "  {line}"))
}

// The report's lines, with one space between a table's columns.
pub fn report(letters: [Letter], month: Month? = none, pairs: [Pair] = []) -> List<Text> {
  var model = Model { month, pairs }
  for pair in pairs {
    _ = model.first_spellings.get_or_insert(pair.right, pair.right_name())
  }

  for at, letter in letters { model.add(at + 1, letter) }
  model.report()
}

// Puts a printed report in that form.
pub fn unpadded(printed: Str) -> List<Text> {
  printed.lines()
    .map(line => if line.starts_with("  ") { line } else { line.words().list().join(" ") })
}
