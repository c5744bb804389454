// The paid bytes of each local day. A call is charged in full before it starts, and there are no
// refunds, since nobody knows how much of a failed piece the provider counted.
import json { Json }
import time { Date, YearMonth }
import ./account { Account }
import ./config { Config }
import ./tally { Tally }
import ./tariffs
import ./visitor { Visitor }

// Size lookups count as small.
pub type Purpose = small | large(payer: Visitor)

pub type Ledger {
  days: Tally = Map(),
  small: Tally = Map(),  // Of those bytes. The rest were for large files.
  pub readonly accounts: Map<Text, Account> = Map(),  // By each visitor's key.
}
  claim every day, bytes in @small { bytes <= (@days.get(day) else 0) }

pub Ledger is Json {
  version = 2

  // Whichever day a billing month begins on, it includes the last day of the month it's named for.
  fn upgrade(take old: LedgerV1) -> Ledger {
    Ledger { days: Map.of(old.months.entry_list(), entry => (entry.key.last_day(), entry.value)) }
  }
}

data LedgerV1 { months: Map<YearMonth, Size> = Map() }
pub LedgerV1 is Json

pub fn Ledger.new() -> Ledger { Ledger {} }

pub fn Ledger.spent_on(self, day: Date) -> Size { @days.get(day) else 0 }

pub spec fn Ledger.total(self, config: Config, month: YearMonth) -> Int {
  tally.total(@days, config, month)
}

pub spec fn Ledger.total_after(self, config: Config, month: YearMonth) -> Int {
  tally.total_after(@days, config, month)
}

spec fn Ledger.large_total(self, config: Config, month: YearMonth) -> Int {
  @total(config, month) - tally.total(@small, config, month)
}

pub spec fn Ledger.charged_to(self, key: Str, config: Config, month: YearMonth) -> Int {
  if @accounts.get(key) is some(account) { tally.total(account.charges, config, month) } else { 0 }
}

pub spec fn Ledger.granted_to(self, key: Str, config: Config, month: YearMonth) -> Int {
  if @accounts.get(key) is some(account) { account.last_grant(config, month) } else { 0 }
}

pub fn Ledger.spent(self, config: Config, month: YearMonth) -> Int {
  claim result == @total(config, month)

  tally.sum(@days, config, month)
}

pub fn Ledger.spent_on_large(self, config: Config, month: YearMonth) -> Int {
  @spent(config, month) - tally.sum(@small, config, month)
}

// The operator may have lowered the allowance to less than was already spent.
pub fn Ledger.left(self, config: Config, month: YearMonth) -> Size {
  max(config.allowance.bytes - @spent(config, month), 0)
}

// Small files may have used more than the reserve.
pub fn Ledger.left_for_large(self, config: Config, month: YearMonth) -> Size {
  min(max(config.large_allowance() - @spent_on_large(config, month), 0), @left(config, month))
}

pub fn Ledger.account(self, key: Str) -> Account { @accounts.get(key) else Account {} }

pub fn Ledger.grant(edit self, today: Date, visitor: Visitor, bytes: Size) {
  claim keeps_charges(old self, self)
  claim every config: Config { grants(old self, self, config, today, visitor.key, bytes) }

  var account = @account(visitor.key)
  account.grant(today, visitor.name, bytes)
  @accounts[visitor.key] = account
}

pub fn Ledger.charge(
  edit self,
  config: Config,
  today: Date,
  bytes: Size,
  purpose: Purpose,
) -> Bool {
  claim result == (old self).has_room(config, tariffs.billing_month(config, today), bytes, purpose)
  claim if result and purpose is :large(payer) {
    pays_for_large(old self, self, config, today, bytes, payer.key)
  } else {
    spares_visitors(old self, self, config)
  }

  claim keeps_charges(old self, self)
  claim tally.adds(old @days, @days, today, if result { bytes } else { 0 })

  month = tariffs.billing_month(config, today)
  if @spent(config, month) + bytes > config.allowance.bytes { return false }
  match purpose {
    :small => tally.add(edit @small, today, bytes)
    :large(payer) => {
      if @spent_on_large(config, month) + bytes > config.large_allowance() { return false }
      var account = @account(payer.key)
      if account.limit(config, month) is some(limit)
          and account.used(config, month) + bytes > limit {
        return false
      }

      account.charge(today, payer.name, bytes)
      @accounts[payer.key] = account
    }
  }

  tally.add(edit @days, today, bytes)
  true
}

// Bytes that were charged to later months by a wrong clock were really used in this one. They stay
// on those months too, in case it's today's date that's wrong.
pub fn Ledger.bring_back(edit self, config: Config, today: Date) {
  claim tally.adds(
    old @days,
    @days,
    today,
    (old self).total_after(config, tariffs.billing_month(config, today)),
  )
  claim keeps_charges(old self, self)

  month = tariffs.billing_month(config, today)
  later_small = @days.entry_list().sum(entry => {
    if tariffs.renewals_since(config, month, entry.key) > 0 {
      @small.get(entry.key) else 0
    } else {
      0
    }
  })

  prove later_small <= @total_after(config, month)
  tally.add(edit @days, today, tally.sum_after(@days, config, month))
  tally.add(edit @small, today, later_small)
  for key in @accounts.keys() { @accounts[key].bring_back(config, today) }
}

// Whether these bytes were charged to a day, and its billing month is still within the allowance.
pub spec fn pays_for(before: Ledger, after: Ledger, config: Config, day: Date, bytes: Int) -> Bool {
  tally.adds(before.days, after.days, day, bytes) and every month: YearMonth {
    if tariffs.is_in_billing_month(config, day, month) {
      after.total(config, month) <= config.allowance.bytes
    }
  }
}

spec fn Ledger.has_room(
  self,
  config: Config,
  month: YearMonth,
  bytes: Int,
  purpose: Purpose,
) -> Bool {
  @total(config, month) + bytes <= config.allowance.bytes
    and if purpose is :large(payer) { @is_fair(config, month, bytes, payer.key) }
}

// Whether these bytes would keep large files out of the reserve, and this visitor within their
// limit.
spec fn Ledger.is_fair(self, config: Config, month: YearMonth, bytes: Int, key: Str) -> Bool {
  @large_total(config, month) + bytes <= max(config.allowance.bytes - config.reserve.bytes, 0)
    and if config.visitor_limit is some(limit) {
      @charged_to(key, config, month) + bytes <= limit.bytes + @granted_to(key, config, month)
    }
}

// Whether these bytes were charged in full to large files and to just this visitor, who both had
// room.
pub spec fn pays_for_large(
  before: Ledger,
  after: Ledger,
  config: Config,
  day: Date,
  bytes: Int,
  key: Str,
) -> Bool {
  every month: YearMonth {
    if tariffs.is_in_billing_month(config, day, month) {
      before.is_fair(config, month, bytes, key)
        and after.large_total(config, month) == before.large_total(config, month) + bytes
        and every other: Text {
          after.charged_to(other, config, month)
            == before.charged_to(other, config, month) + if other == key { bytes } else { 0 }
        }
    }
  }
}

// Whether nothing was charged to any visitor, or to large files.
pub spec fn spares_visitors(before: Ledger, after: Ledger, config: Config) -> Bool {
  identical(after.accounts, before.accounts) and every month: YearMonth {
    after.large_total(config, month) == before.large_total(config, month)
  }
}

spec fn Ledger.large_on(self, day: Date) -> Int {
  (@days.get(day) else 0) - (@small.get(day) else 0)
}

// Whether no day has lost any bytes: of the allowance, of large files or of a visitor.
pub spec fn keeps_charges(before: Ledger, after: Ledger) -> Bool {
  (every day: Date {
    after.spent_on(day) >= before.spent_on(day) and after.large_on(day) >= before.large_on(day)
  })
    and every key, was in before.accounts {
      after.accounts.get(key) is some(account) and tally.keeps(was.charges, account.charges)
    }
}

// Whether this is now the visitor's extra limit for that day's month, and no other figure has
// changed.
pub spec fn grants(
  before: Ledger,
  after: Ledger,
  config: Config,
  day: Date,
  key: Str,
  bytes: Int,
) -> Bool {
  every month: YearMonth {
    every other: Text {
      is_replaced = other == key and tariffs.is_in_billing_month(config, day, month)
      after.charged_to(other, config, month) == before.charged_to(other, config, month)
        and after.granted_to(other, config, month)
          == if is_replaced { bytes } else { before.granted_to(other, config, month) }
    }
  }
}
