// Books one tonnage for each return and stope in a period.
import ./comparison { Check, Tolerance, compare, no_tolerance }
import ./intake { Intake }
import ./ledger { Ledger, RejectedRow }
import ./totals { LineKey, Total }

// `booked` is in kilograms.
pub data Line { key: LineKey, total: Total, check: Check, booked: i128 }

pub data MonthEnd { lines: List<Line> }

pub fn MonthEnd.of(mailbox: Intake, tolerance: Tolerance) -> MonthEnd {
  MonthEnd { lines: lines_of(mailbox.ledger, tolerance) }
}

pub fn MonthEnd.is_settled(self) -> Bool { @lines.all(line => line.check != :differs) }

// The return's log has a pickup from the stope that's listed as from before the firing.
spec fn has_early_pickup(rejected: [RejectedRow], key: LineKey) -> Bool {
  any row in rejected {
    row.reason is :before_firing(stope, _, _, haul)
      and haul.kind == :pickup_log
      and stope == key.stope
      and row.subject.week == key.week
      and row.subject.contractor_key() == key.contractor
  }
}

fn with_early_pickups(rejected: [RejectedRow]) -> Set<LineKey> {
  claim every key: LineKey { result.has(key) == has_early_pickup(rejected, key) }

  var keys = Set<LineKey>()
  for row in rejected {
    if row.reason is :before_firing(stope, _, _, haul) and haul.kind == :pickup_log {
      keys.add(LineKey { week: row.subject.week, contractor: row.subject.contractor_key(), stope })
    }
  }

  keys
}

fn lines_of(ledger: Ledger, tolerance: Tolerance) -> List<Line> {
  early = with_early_pickups(ledger.rejected)
  totals.by_line(ledger.accepted).map((key, total) => {
    // The sheet may include ore from before the firing, which a tolerance would let through.
    allowed = if early.has(key) { no_tolerance } else { tolerance }
    check = compare(total, ledger.counted[(key.contractor, key.week)].kinds, allowed)
    Line { key, total, check, booked: check.booked(total) }
  })
}
