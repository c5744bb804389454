import ./samples { line }
import ./state { State }

const march = YearMonth { year: 2027, month: 3 }
const april = YearMonth { year: 2027, month: 4 }

test "each month's allowance can be used to its last byte, and no further" {
  config = line(allowance: 100)
  var ledger = Ledger.new()
  expect ledger.charge(config, march.first_day(), 60)
  expect not ledger.charge(config, march.last_day(), 41)
  expect ledger.charge(config, march.last_day(), 40)
  expect ledger.left(config, march) == 0 and ledger.left(config, april) == 100
}

test "nothing is left of an allowance that was lowered" {
  var ledger = Ledger.new()
  expect ledger.charge(line(allowance: 100), march.first_day(), 60)
  expect ledger.left(line(allowance: 50), march) == 0
}

test "a ledger that was saved by months keeps each month's total" (renews_on: time.Day) {
  config = Config { ..line(), renews_on }
  ledger = json.decode_saved<State>(`{"ledger": {"months": {"2027-03": 60, "2027-04": 7}}}`).ledger
  expect ledger.spent(config, march) == 60 and ledger.spent(config, april) == 7
}
