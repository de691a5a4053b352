fn outcome(sheets: i128, pickups: i128, percent: Str) -> (Check, i128) {
  total = Total { sheets, pickups }
  tolerance = Tolerance.read(percent) else panic("that's a tolerance")
  check = compare(total, Kind.all, tolerance)
  (check, check.booked(total))
}

test outcome {
  100_000, 98_000, "2"    => (:agrees, 100_000)
  100_000, 97_999, "2"    => (:differs, 97_999)
  100_000, 102_000, "2"   => (:agrees, 100_000)
  100_000, 102_001, "2"   => (:differs, 100_000)
  99, 97, "2"             => (:differs, 97)
  100_000, 99_990, "0.01" => (:agrees, 100_000)
  100_000, 99_989, "0.01" => (:differs, 99_989)
  5, 5, "0"               => (:agrees, 5)
  5, 4, "0"               => (:differs, 4)
  0, 0, "2"               => (:agrees, 0)
  0, 1, "100"             => (:differs, 0)
  5, 0, "100"             => (:agrees, 5)
}

test "a return with one kind of row has that figure booked" {
  (sheet, log) = (Total { sheets: 7 }, Total { pickups: 9 })
  expect compare(sheet, [:tonnage_sheet], no_tolerance) == :sheet_only
  expect compare(log, [:pickup_log], no_tolerance) == :log_only
  expect Check.sheet_only.booked(sheet) == 7 and Check.log_only.booked(log) == 9
}

test "the heaviest rows are compared exactly" {
  sheets = 1_000_000_000 * i128(Int.max_value())
  expect outcome(sheets, 2 * sheets, "100") == (:agrees, sheets)
  expect outcome(sheets, 2 * sheets + 1, "100") == (:differs, sheets)
}

test "a tolerance is from 0 to 100, with two decimals at most" {
  expect ["0", "0.5", ".5", "2", "99.99", "100.00"].filter_map(text => Tolerance.read(text)?.text())
    == ["0.00", "0.50", "0.50", "2.00", "99.99", "100.00"]
  expect Tolerance.read(each("", ".", "-1", "-0", "+2", "100.01", "0.125", "0.500")) is none
  expect Tolerance.read(each("2%", "0,5", "1e1", " 2", "1..", "99999999999999999999")) is none
}
