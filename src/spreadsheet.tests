test "cells are trimmed, and rows keep their numbers past blank ones" {
  sheet = parse("\u{feff}Stope, Pickup_Date\r\n\r\n , \r\n\"A, west\",\u{a0}x \r\n")
  expect sheet.headings == ["stope", "pickupdate"]
  expect sheet.rows == [Row { number: 4, cells: ["A, west", "x"] }]
}

test "a column is found by any of its headings, if there's just one" {
  sheet = parse("truck,pickup date,stope,stope\n")
  expect sheet.column(["date", "pickupdate"]) == 1
  expect sheet.optional_column(["tonnes"]) is none
  expect sheet.column(["tonnes"]) fails :missing_column("tonnes")
  expect sheet.column(["stope"]) fails :repeated_column("stope")
  expect parse("").column(["stope"]) fails :missing_column("stope")
}

expect parse("stope\n\"A\nB\n") fails :invalid_csv(_)

test "a row's number counts a cell's line breaks as part of one row" {
  expect parse("stope\n\"A\nwest\"\n\nB\n").rows.map(row => row.number) == [2, 4]
}
