// Compares a return's sheets with its pickups for one stope, and decides what to book.
import ./attachment { Kind }
import ./totals { Total }

type Percent = Decimal(2)
type Share = Percent where 0 <= it <= 100

// How far Pickups may be from Sheets, as a share of Sheets.
pub data Tolerance { percent: Share }

pub const usual_tolerance = Tolerance { percent: 2 }
pub const no_tolerance = Tolerance { percent: 0 }

pub Tolerance is Shown {
  fn text(self) -> Text { @percent.text() }
}

pub Tolerance is FromText {
  misfit = "must be a percentage from 0 to 100, with two decimals at most"

  fn read(text: Str) -> Tolerance? {
    // `Percent.read` would also take a sign, an exponent, or more decimals if they're zeros.
    if not text.bytes.all(byte => byte.is_digit() or byte == '.') { return none }
    if text.cut('.').1 is some(decimals) and decimals.size > 2 { return none }
    Tolerance { percent: try Share.of(try Percent.read(text)) }
  }
}

pub table Check | words: Str {
  sheet_only    | "sheet only"
  log_only      | "log only"
  agrees        | "agrees"
  differs       | "differs"
}

// `kinds` has each kind of file that gave the whole return a row, for any stope or none.
pub fn compare(total: Total, kinds: [Kind], tolerance: Tolerance) -> Check {
  claim (result == :sheet_only) == not kinds.has(:pickup_log)
  claim (result == :log_only) == (kinds.has(:pickup_log) and not kinds.has(:tonnage_sheet))

  // Pickups is within that many percent of Sheets, either way. A unit is a hundredth of a percent.
  claim if kinds.has(:pickup_log) and kinds.has(:tonnage_sheet) {
    (result == :agrees)
      == (total.sheets * (10_000 - tolerance.percent.units)
        <= total.pickups * 10_000
        <= total.sheets * (10_000 + tolerance.percent.units))
  }

  if not kinds.has(:pickup_log) { return :sheet_only }
  if not kinds.has(:tonnage_sheet) { return :log_only }
  gap = max(total.sheets, total.pickups) - min(total.sheets, total.pickups)
  if gap * 100 * 100 <= total.sheets * tolerance.percent.units { :agrees } else { :differs }
}

// In kilograms.
pub fn Check.booked(self, total: Total) -> i128 {
  claim result == total.sheets or result == total.pickups

  // More than the sheets is only booked if there are none, and ore that's in doubt never is.
  claim if self != :log_only { result <= total.sheets }
  claim if self == :differs { result <= total.pickups }

  // Ore that isn't in doubt is booked in full.
  claim if self is :sheet_only | :agrees { result == total.sheets }
  claim if self == :log_only { result == total.pickups }

  match self {
    :sheet_only | :agrees => total.sheets
    :log_only => total.pickups
    :differs => min(total.sheets, total.pickups)
  }
}
