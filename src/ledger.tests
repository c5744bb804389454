import ./config { Amount }
import ./samples { slow_config }
import ./state { State }

const march = YearMonth { year: 2027, month: 3 }
const april = YearMonth { year: 2027, month: 4 }

test "each month's allowance can be used to its last byte, and no further" {
  config = slow_config(allowance: 100)
  var ledger = Ledger.new()
  expect ledger.charge(config, march.first_day(), 60, :small)
  expect not ledger.charge(config, march.last_day(), 41, :small)
  expect ledger.charge(config, march.last_day(), 40, :small)
  expect ledger.left(config, march) == 0 and ledger.left(config, april) == 100
}

test "nothing is left of an allowance that was lowered" {
  var ledger = Ledger.new()
  expect ledger.charge(slow_config(allowance: 100), march.first_day(), 60, :small)
  expect ledger.left(slow_config(allowance: 50), march) == 0
}

test "a ledger that was saved by months keeps each month's total" (renews_on: time.Day) {
  config = Config { ..slow_config(), renews_on }
  ledger = json.decode_saved<State>(`{"ledger": {"months": {"2027-03": 60, "2027-04": 7}}}`).ledger
  expect ledger.spent(config, march) == 60 and ledger.spent(config, april) == 7
  expect ledger.spent_on_large(config, march) == 60
}

test "large files stop at the reserve, and small ones may use all of the allowance" {
  config = Config { ..slow_config(allowance: 100), reserve: Amount { bytes: 30 } }
  var ledger = Ledger.new()
  expect ledger.charge(config, march.first_day(), 20, :small)
  expect not ledger.charge(config, march.first_day(), 71, :large(Visitor("Ana")))
  expect ledger.charge(config, march.first_day(), 70, :large(Visitor("Ana")))
  expect ledger.left_for_large(config, march) == 0 and ledger.left(config, march) == 10
  expect ledger.charge(config, april.first_day(), 90, :small)
  expect ledger.left_for_large(config, april) == 10
}

test "a visitor's limit can be used to its last byte each month, however their name is typed" {
  config = Config { ..slow_config(), visitor_limit: Amount { bytes: 100 } }
  var ledger = Ledger.new()
  expect not ledger.charge(config, march.first_day(), 101, :large(Visitor("Ana")))
  expect ledger.charge(config, march.first_day(), 100, :large(Visitor("Ana")))
  expect not ledger.charge(config, march.last_day(), 1, :large(Visitor(" ANA ")))
  expect ledger.charge(config, march.last_day(), 100, :large(Visitor("Bia")))
  expect ledger.charge(config, april.first_day(), 100, :large(Visitor("Ana")))
}
