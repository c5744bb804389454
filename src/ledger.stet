// The paid bytes of each local day. A call is charged in full before it starts, and there are no
// refunds, since nobody knows how much of a failed piece the provider counted.
import json { Json }
import time { Date, YearMonth }
import ./config { Config }
import ./tariffs

// A month is added up from its days, since the operator may change the day that it begins on.
pub type Ledger { days: Map<Date, Size> = Map() }

pub Ledger is Json {
  version = 2

  // Whichever day a billing month begins on, it includes the last day of the month it's named for.
  fn upgrade(take old: LedgerV1) -> Ledger {
    Ledger { days: Map.of(old.months.entry_list(), entry => (entry.key.last_day(), entry.value)) }
  }
}

data LedgerV1 { months: Map<YearMonth, Size> = Map() }
pub LedgerV1 is Json

pub fn Ledger.new() -> Ledger { Ledger {} }

pub fn Ledger.spent_on(self, day: Date) -> Size { @days.get(day) else 0 }

pub spec fn Ledger.total(self, config: Config, month: YearMonth) -> Int {
  @days.entry_list().sum(entry => {
    if tariffs.is_in_billing_month(config, entry.key, month) { entry.value } else { 0 }
  })
}

pub spec fn Ledger.total_after(self, config: Config, month: YearMonth) -> Int {
  @days.entry_list().sum(entry => {
    if tariffs.is_after_billing_month(config, entry.key, month) { entry.value } else { 0 }
  })
}

pub fn Ledger.spent(self, config: Config, month: YearMonth) -> Int {
  claim result == @total(config, month)

  @days.entry_list().sum(entry => {
    if tariffs.renewals_since(config, month, entry.key) == 0 { entry.value } else { 0 }
  })
}

// The operator may have lowered the allowance to less than was already spent.
pub fn Ledger.left(self, config: Config, month: YearMonth) -> Size {
  max(config.allowance.bytes - @spent(config, month), 0)
}

pub fn Ledger.charge(edit self, config: Config, today: Date, bytes: Size) -> Bool {
  claim result
    == ((old self).total(config, tariffs.billing_month(config, today)) + bytes
      <= config.allowance.bytes)
  claim adds(old self, self, config, today, if result { bytes } else { 0 })

  month = tariffs.billing_month(config, today)
  if @spent(config, month) + bytes > config.allowance.bytes { return false }
  @days[today] = @spent_on(today) + bytes
  true
}

// Bytes that were charged to later months by a wrong clock were really used in this one. They stay
// on those months too, in case it's today's date that's wrong.
pub fn Ledger.bring_back(edit self, config: Config, today: Date) {
  claim adds(
    old self,
    self,
    config,
    today,
    (old self).total_after(config, tariffs.billing_month(config, today)),
  )

  month = tariffs.billing_month(config, today)
  later = @days.entry_list().sum(entry => {
    if tariffs.renewals_since(config, month, entry.key) > 0 { entry.value } else { 0 }
  })

  @days[today] = @spent_on(today) + later
}

// Whether the only change is that these bytes were added to a day, and so to its billing month.
spec fn adds(before: Ledger, after: Ledger, config: Config, day: Date, bytes: Int) -> Bool {
  (every other: Date {
    after.spent_on(other) == before.spent_on(other) + if other == day { bytes } else { 0 }
  })
    and every month: YearMonth {
      after.total(config, month)
        == before.total(config, month)
          + if tariffs.is_in_billing_month(config, day, month) { bytes } else { 0 }
    }
}

// Whether these bytes were charged to a day, and its billing month is still within the allowance.
pub spec fn pays_for(before: Ledger, after: Ledger, config: Config, day: Date, bytes: Int) -> Bool {
  adds(before, after, config, day, bytes) and every month: YearMonth {
    if tariffs.is_in_billing_month(config, day, month) {
      after.total(config, month) <= config.allowance.bytes
    }
  }
}
