// The paid bytes of each local day. A call is charged in full before it starts, and there are no
// refunds, since nobody knows how much of a failed piece the provider counted.
import json { Json }
import time { Date, YearMonth }
import ./account { Account }
import ./config { Config }
import ./tally { Tally }
import ./tariffs
import ./visitor { Visitor }

// Size lookups count as small.
pub type Purpose = small | large(payer: Visitor)

pub type Ledger {
  days: Tally = Map(),
  small: Tally = Map(),  // Of those bytes. The rest were for large files.
  pub readonly accounts: Map<Text, Account> = Map(),  // By each visitor's key.
}
  claim every day, bytes in @small { bytes <= (@days.get(day) else 0) }

pub Ledger is Json {
  version = 2

  // Whichever day a billing month begins on, it includes the last day of the month it's named for.
  fn upgrade(take old: LedgerV1) -> Ledger {
    Ledger { days: Map.of(old.months.entry_list(), entry => (entry.key.last_day(), entry.value)) }
  }
}

data LedgerV1 { months: Map<YearMonth, Size> = Map() }
pub LedgerV1 is Json

pub fn Ledger.new() -> Ledger { Ledger {} }

pub fn Ledger.spent_on(self, day: Date) -> Size { @days.get(day) else 0 }

pub spec fn Ledger.total(self, config: Config, month: YearMonth) -> Int {
  tally.total(@days, config, month)
}

pub spec fn Ledger.total_after(self, config: Config, month: YearMonth) -> Int {
  tally.total_after(@days, config, month)
}

pub fn Ledger.spent(self, config: Config, month: YearMonth) -> Int {
  claim result == @total(config, month)

  tally.sum(@days, config, month)
}

pub fn Ledger.spent_on_large(self, config: Config, month: YearMonth) -> Int {
  @spent(config, month) - tally.sum(@small, config, month)
}

// The operator may have lowered the allowance to less than was already spent.
pub fn Ledger.left(self, config: Config, month: YearMonth) -> Size {
  max(config.allowance.bytes - @spent(config, month), 0)
}

// Small files may have used more than the reserve.
pub fn Ledger.left_for_large(self, config: Config, month: YearMonth) -> Size {
  min(max(config.large_allowance() - @spent_on_large(config, month), 0), @left(config, month))
}

pub fn Ledger.account(self, key: Str) -> Account { @accounts.get(key) else Account {} }

pub fn Ledger.grant(edit self, today: Date, visitor: Visitor, bytes: Size) {
  var account = @account(visitor.key)
  account.grant(today, visitor.name, bytes)
  @accounts[visitor.key] = account
}

pub fn Ledger.charge(
  edit self,
  config: Config,
  today: Date,
  bytes: Size,
  purpose: Purpose,
) -> Bool {
  claim if purpose is :small {
    result
      == ((old self).total(config, tariffs.billing_month(config, today)) + bytes
        <= config.allowance.bytes)
  }

  claim tally.adds(old @days, @days, today, if result { bytes } else { 0 })

  month = tariffs.billing_month(config, today)
  if @spent(config, month) + bytes > config.allowance.bytes { return false }
  match purpose {
    :small => tally.add(edit @small, today, bytes)
    :large(payer) => {
      if @spent_on_large(config, month) + bytes > config.large_allowance() { return false }
      var account = @account(payer.key)
      if account.limit(config, month) is some(limit)
          and account.used(config, month) + bytes > limit {
        return false
      }

      account.charge(today, payer.name, bytes)
      @accounts[payer.key] = account
    }
  }

  tally.add(edit @days, today, bytes)
  true
}

// Bytes that were charged to later months by a wrong clock were really used in this one. They stay
// on those months too, in case it's today's date that's wrong.
pub fn Ledger.bring_back(edit self, config: Config, today: Date) {
  claim tally.adds(
    old @days,
    @days,
    today,
    (old self).total_after(config, tariffs.billing_month(config, today)),
  )

  month = tariffs.billing_month(config, today)
  tally.add(edit @days, today, tally.sum_after(@days, config, month))
  tally.add(edit @small, today, tally.sum_after(@small, config, month))
  for key in @accounts.keys() { @accounts[key].bring_back(config, today) }
}

// Whether these bytes were charged to a day, and its billing month is still within the allowance.
pub spec fn pays_for(before: Ledger, after: Ledger, config: Config, day: Date, bytes: Int) -> Bool {
  tally.adds(before.days, after.days, day, bytes) and every month: YearMonth {
    if tariffs.is_in_billing_month(config, day, month) {
      after.total(config, month) <= config.allowance.bytes
    }
  }
}
