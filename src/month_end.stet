// Books one tonnage for each return and stope in a period.
import ./attachment { Kind }
import ./comparison { Check, Tolerance, compare, no_tolerance }
import ./contractor { ContractorKey }
import ./intake { Intake }
import ./ledger { AcceptedRow, Ledger, RejectedRow }
import ./missing
import ./subject { ReturnId }
import ./totals { LineKey, Total, weight_as }

// `booked` is in kilograms.
pub data Line { key: LineKey, total: Total, check: Check, booked: i128 }

// What the lines book, in kilograms.
pub data Booked {
  by_stope: Map<Text, i128>,
  by_contractor: Map<ContractorKey, i128>,
  by_stope_and_contractor: Map<(Text, ContractorKey), i128>,
  overall: i128,
}

pub data MonthEnd { lines: List<Line>, booked: Booked, missing: Set<ReturnId> }

// This is none if the mailbox wasn't read for a period.
pub fn MonthEnd.of(mailbox: Intake, tolerance: Tolerance) -> MonthEnd? {
  claim (result is none) == (mailbox.period is none)
  claim if result is some(month) and mailbox.period is some(period) {
    month.lines == lines_of(mailbox.ledger, tolerance)
      and is_sum_of(month.booked, month.lines)
      and month.missing == missing.find(mailbox.readable, period)
  }

  // A name that's on the left of a `--same` has no line, and is never missing.
  claim if result is some(month) {
    (every line in month.lines {
      not mailbox.spellings.has_on_left(line.key.return_id.contractor)
    })
      and every id: ReturnId {
        if month.missing.has(id) { not mailbox.spellings.has_on_left(id.contractor) }
      }
  }

  period = try mailbox.period
  lines = lines_of(mailbox.ledger, tolerance)
  MonthEnd { booked: Booked.of(lines), lines, missing: missing.find(mailbox.readable, period) }
}

pub fn MonthEnd.is_settled(self) -> Bool {
  @missing.is_empty() and @lines.all(line => line.check != :differs)
}

// The return's log has a pickup from the stope that's listed as from before the firing.
spec fn has_early_pickup(rejected: [RejectedRow], key: LineKey) -> Bool {
  any row in rejected {
    row.reason is :before_firing(stope, _, _, haul)
      and haul.kind == :pickup_log
      and stope == key.stope
      and row.subject.return_id() == key.return_id
  }
}

fn with_early_pickups(rejected: [RejectedRow]) -> Set<LineKey> {
  claim every key: LineKey { result.has(key) == has_early_pickup(rejected, key) }

  var keys = Set<LineKey>()
  for row in rejected {
    if row.reason is :before_firing(stope, _, _, haul) and haul.kind == :pickup_log {
      keys.add(LineKey { return_id: row.subject.return_id(), stope })
    }
  }

  keys
}

spec fn is_on_line(row: AcceptedRow, key: LineKey) -> Bool {
  row.return_id == key.return_id and row.stope == key.stope
}

spec fn line_weight(rows: [AcceptedRow], kind: Kind, key: LineKey) -> Int {
  rows.sum(row => if is_on_line(row, key) { weight_as(kind, row) } else { 0 })
}

spec fn sum_for_return(lines: [Line], id: ReturnId, figure: fn(Line) -> i128) -> Int {
  lines.sum(line => if line.key.return_id == id { figure(line) } else { 0 })
}

fn lines_of(ledger: Ledger, tolerance: Tolerance) -> List<Line> {
  // There's one line for each return and stope that has an accepted row, with those rows' sums.
  claim every key: LineKey {
    (any line in result { line.key == key }) == any row in ledger.accepted { is_on_line(row, key) }
  }

  claim every later in 0..result.size {
    every earlier in 0..later { result[earlier].key != result[later].key }
  }

  claim every line in result {
    line.total.sheets == line_weight(ledger.accepted, :tonnage_sheet, line.key)
      and line.total.pickups == line_weight(ledger.accepted, :pickup_log, line.key)
  }

  claim every line in result {
    kinds = ledger.counted[line.key.return_id].kinds
    allowed = if has_early_pickup(ledger.rejected, line.key) { no_tolerance } else { tolerance }
    line.check == compare(line.total, kinds, allowed)
      and line.booked == line.check.booked(line.total)
  }

  // No ore is booked twice.
  claim every id: ReturnId {
    sum_for_return(result, id, line => line.booked) <= max(
      sum_for_return(result, id, line => line.total.sheets),
      sum_for_return(result, id, line => line.total.pickups),
    )
  }

  // Ore that a log shows to be from before the firing can't get into the books by way of the sheet.
  claim every line in result {
    if has_early_pickup(ledger.rejected, line.key) and line.check != :sheet_only {
      line.booked <= line.total.pickups
    }
  }

  early = with_early_pickups(ledger.rejected)
  totals.by_line(ledger.accepted).map((key, total) => {
    // The sheet may include ore from before the firing, which a tolerance would let through.
    allowed = if early.has(key) { no_tolerance } else { tolerance }
    check = compare(total, ledger.counted[key.return_id].kinds, allowed)
    Line { key, total, check, booked: check.booked(total) }
  })
}

// Each key has the sum of its own lines.
spec fn is_summed<K: Key>(sums: Map<K, i128>, lines: [Line], key_of: fn(LineKey) -> K) -> Bool {
  every key: K {
    (sums.get(key) else 0)
      == lines.sum(line => if key_of(line.key) == key { line.booked } else { 0 })
  }
}

fn booked_by<K: Key + Copy>(lines: [Line], key_of: fn(LineKey) -> K) -> Map<K, i128> {
  claim is_summed(result, lines, key_of)

  var sums = Map<K, i128>()
  for line in lines { sums.get_or_insert(key_of(line.key), 0) += line.booked }
  sums
}

spec fn is_sum_of(booked: Booked, lines: [Line]) -> Bool {
  is_summed(booked.by_stope, lines, key => key.stope)
    and is_summed(booked.by_contractor, lines, key => key.return_id.contractor)
    and is_summed(
      booked.by_stope_and_contractor,
      lines,
      key => (key.stope, key.return_id.contractor),
    )
    and booked.overall == lines.sum(line => line.booked)
}

fn Booked.of(lines: [Line]) -> Booked {
  claim is_sum_of(result, lines)

  Booked {
    by_stope: booked_by(lines, key => copy key.stope),
    by_contractor: booked_by(lines, key => copy key.return_id.contractor),
    by_stope_and_contractor: booked_by(
      lines,
      key => (copy key.stope, copy key.return_id.contractor),
    ),
    overall: lines.sum(line => line.booked),
  }
}
