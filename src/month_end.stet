// Books one tonnage for each return and stope in a period.
import ./comparison { Check, Tolerance, compare, no_tolerance }
import ./intake { Intake }
import ./ledger { Ledger, RejectedRow }
import ./missing
import ./subject { Week }
import ./totals { LineKey, Total }

// `booked` is in kilograms.
pub data Line { key: LineKey, total: Total, check: Check, booked: i128 }

// What the lines book, in kilograms.
pub data Booked {
  by_stope: Map<Text, i128>,
  by_contractor: Map<Text, i128>,
  by_stope_and_contractor: Map<(Text, Text), i128>,
  overall: i128,
}

// `missing` has the contractor's key and the week of each return that's missing.
pub data MonthEnd { lines: List<Line>, booked: Booked, missing: Set<(Text, Week)> }

// This is none if the mailbox wasn't read for a period.
pub fn MonthEnd.of(mailbox: Intake, tolerance: Tolerance) -> MonthEnd? {
  period = try mailbox.period
  lines = lines_of(mailbox.ledger, tolerance)
  MonthEnd { booked: Booked.of(lines), lines, missing: missing.find(mailbox.readable, period) }
}

pub fn MonthEnd.is_settled(self) -> Bool {
  @missing.is_empty() and @lines.all(line => line.check != :differs)
}

// The return's log has a pickup from the stope that's listed as from before the firing.
spec fn has_early_pickup(rejected: [RejectedRow], key: LineKey) -> Bool {
  any row in rejected {
    row.reason is :before_firing(stope, _, _, haul)
      and haul.kind == :pickup_log
      and stope == key.stope
      and row.subject.week == key.week
      and row.subject.contractor_key() == key.contractor
  }
}

fn with_early_pickups(rejected: [RejectedRow]) -> Set<LineKey> {
  claim every key: LineKey { result.has(key) == has_early_pickup(rejected, key) }

  var keys = Set<LineKey>()
  for row in rejected {
    if row.reason is :before_firing(stope, _, _, haul) and haul.kind == :pickup_log {
      keys.add(LineKey { week: row.subject.week, contractor: row.subject.contractor_key(), stope })
    }
  }

  keys
}

fn lines_of(ledger: Ledger, tolerance: Tolerance) -> List<Line> {
  early = with_early_pickups(ledger.rejected)
  totals.by_line(ledger.accepted).map((key, total) => {
    // The sheet may include ore from before the firing, which a tolerance would let through.
    allowed = if early.has(key) { no_tolerance } else { tolerance }
    check = compare(total, ledger.counted[(key.contractor, key.week)].kinds, allowed)
    Line { key, total, check, booked: check.booked(total) }
  })
}

// Each key has the sum of its own lines.
spec fn is_summed<K: Key>(sums: Map<K, i128>, lines: [Line], key_of: fn(LineKey) -> K) -> Bool {
  every key: K {
    (sums.get(key) else 0)
      == lines.sum(line => if key_of(line.key) == key { line.booked } else { 0 })
  }
}

fn booked_by<K: Key + Copy>(lines: [Line], key_of: fn(LineKey) -> K) -> Map<K, i128> {
  claim is_summed(result, lines, key_of)

  var sums = Map<K, i128>()
  for line in lines { sums.get_or_insert(key_of(line.key), 0) += line.booked }
  sums
}

fn Booked.of(lines: [Line]) -> Booked {
  Booked {
    by_stope: booked_by(lines, key => copy key.stope),
    by_contractor: booked_by(lines, key => copy key.contractor),
    by_stope_and_contractor: booked_by(lines, key => (copy key.stope, copy key.contractor)),
    overall: lines.sum(line => line.booked),
  }
}
