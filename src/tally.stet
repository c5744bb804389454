// Paid bytes by local day. A month is added up from its days, since the operator may change the day
// that it begins on.
import time { Date, YearMonth }
import ./config { Config }
import ./tariffs

pub type Tally = Map<Date, Size>

pub spec fn total(days: Tally, config: Config, month: YearMonth) -> Int {
  days.entry_list().sum(entry => {
    if tariffs.is_in_billing_month(config, entry.key, month) { entry.value } else { 0 }
  })
}

pub spec fn total_after(days: Tally, config: Config, month: YearMonth) -> Int {
  days.entry_list().sum(entry => {
    if tariffs.is_after_billing_month(config, entry.key, month) { entry.value } else { 0 }
  })
}

pub fn sum(days: Tally, config: Config, month: YearMonth) -> Int {
  claim result == total(days, config, month)

  days.entry_list().sum(entry => {
    if tariffs.renewals_since(config, month, entry.key) == 0 { entry.value } else { 0 }
  })
}

pub fn sum_after(days: Tally, config: Config, month: YearMonth) -> Int {
  claim result == total_after(days, config, month)

  days.entry_list().sum(entry => {
    if tariffs.renewals_since(config, month, entry.key) > 0 { entry.value } else { 0 }
  })
}

pub fn add(edit days: Tally, day: Date, bytes: Size) {
  claim adds(old days, days, day, bytes)

  days[day] = (days.get(day) else 0) + bytes
}

// Whether the only change is that these bytes were added to a day, and so to its billing month.
pub spec fn adds(before: Tally, after: Tally, day: Date, bytes: Int) -> Bool {
  (every other: Date {
    (after.get(other) else 0) == (before.get(other) else 0) + if other == day { bytes } else { 0 }
  })
    and every config: Config {
      every month: YearMonth {
        total(after, config, month)
          == total(before, config, month)
            + if tariffs.is_in_billing_month(config, day, month) { bytes } else { 0 }
      }
    }
}

pub spec fn keeps(before: Tally, after: Tally) -> Bool {
  every day: Date { (after.get(day) else 0) >= (before.get(day) else 0) }
}
