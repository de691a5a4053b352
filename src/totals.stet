// Adds up the accepted rows.
import ./attachment { Haul, Kind }
import ./contractor { ContractorKey }
import ./ledger { AcceptedRow }
import ./subject { ReturnId }

// In kilograms. These are wide enough for any number of rows of any weight.
pub data Total { sheets: i128 = 0, pickups: i128 = 0 }

pub data Totals {
  by_stope: Map<Text, Total>,
  by_contractor: Map<ContractorKey, Total>,
  by_stope_and_contractor: Map<(Text, ContractorKey), Total>,
  overall: Total,
}

fn Total.plus(self, haul: Haul) -> Total {
  match haul.kind {
    :tonnage_sheet => Total { ..self, sheets: @sheets + haul.weight }
    :pickup_log => Total { ..self, pickups: @pickups + haul.weight }
  }
}

pub spec fn weight_as(kind: Kind, row: AcceptedRow) -> Int {
  if row.haul.kind == kind { row.haul.weight } else { 0 }
}

// Each key has the total of its own rows.
pub spec fn is_grouped<K: Key>(
  totals: Map<K, Total>,
  rows: [AcceptedRow],
  key_of: fn(AcceptedRow) -> K,
) -> Bool {
  every key: K {
    total = totals.get(key) else Total {}
    total.sheets
        == rows.sum(row => if key_of(row) == key { weight_as(:tonnage_sheet, row) } else { 0 })
      and total.pickups
        == rows.sum(row => if key_of(row) == key { weight_as(:pickup_log, row) } else { 0 })
  }
}

spec fn adds_up<K: Key>(totals: Map<K, Total>, rows: [AcceptedRow]) -> Bool {
  totals.values().sum(total => total.sheets + total.pickups) == rows.sum(row => row.haul.weight)
}

fn total_by<K: Key + Copy>(rows: [AcceptedRow], key_of: fn(AcceptedRow) -> K) -> Map<K, Total> {
  claim is_grouped(result, rows, key_of) and adds_up(result, rows)
  claim every key: K {
    result.has(key) == any row in rows { key_of(row) == key }
  }

  var totals = Map<K, Total>()
  for at, row in rows {
    invariant is_grouped(totals, rows[..at], key_of)
    invariant adds_up(totals, rows[..at])

    key = key_of(row)
    totals[key] = (totals.get(key) else Total {}).plus(row.haul)
  }

  totals
}

pub fn Totals.of(rows: [AcceptedRow]) -> Totals {
  claim is_grouped(result.by_stope, rows, row => row.stope)
  claim is_grouped(result.by_contractor, rows, row => row.return_id.contractor)
  claim is_grouped(
    result.by_stope_and_contractor,
    rows,
    row => (row.stope, row.return_id.contractor),
  )

  // However they're grouped, the totals add up to the accepted rows.
  claim adds_up(result.by_stope, rows) and adds_up(result.by_contractor, rows)
  claim adds_up(result.by_stope_and_contractor, rows)
  claim result.overall.sheets == rows.sum(row => weight_as(:tonnage_sheet, row))
  claim result.overall.pickups == rows.sum(row => weight_as(:pickup_log, row))

  var overall = Total {}
  for row in rows { overall = overall.plus(row.haul) }
  Totals {
    by_stope: total_by(rows, row => copy row.stope),
    by_contractor: total_by(rows, row => copy row.return_id.contractor),
    by_stope_and_contractor: total_by(rows, row => (copy row.stope, copy row.return_id.contractor)),
    overall,
  }
}

// One return and one stope.
pub data LineKey { return_id: ReturnId, stope: Text }

pub fn line_key(row: AcceptedRow) -> LineKey {
  LineKey { return_id: row.return_id, stope: row.stope }
}

pub fn by_line(rows: [AcceptedRow]) -> Map<LineKey, Total> {
  claim is_grouped(result, rows, row => line_key(row))
  claim every key: LineKey {
    result.has(key) == any row in rows { line_key(row) == key }
  }

  total_by(rows, row => line_key(row))
}
