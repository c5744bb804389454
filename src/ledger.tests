const march = YearMonth { year: 2027, month: 3 }
const april = YearMonth { year: 2027, month: 4 }

test "each month's allowance can be used to its last byte, and no further" {
  var ledger = Ledger.new()
  expect ledger.charge(march, 60, 100)
  expect not ledger.charge(march, 41, 100)
  expect ledger.charge(march, 40, 100)
  expect ledger.left(march, 100) == 0 and ledger.left(april, 100) == 100
}

test "nothing is left of an allowance that was lowered" {
  var ledger = Ledger.new()
  expect ledger.charge(march, 60, 100)
  expect ledger.left(march, 50) == 0
}
