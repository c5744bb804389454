// What one visitor's large files have cost, and the extra limits that they were granted.
import time { Date, YearMonth }
import ./config { Config }
import ./tally { Tally }
import ./tariffs

pub data Grant { day: Date, bytes: Size }

pub data Account {
  charges: Tally = Map(),
  grants: List<Grant> = [],            // In the order that they were given.
  spellings: Map<Date, Text> = Map(),  // Each day's first, in the order that they were used.
}

pub fn Account.used(self, config: Config, month: YearMonth) -> Int {
  tally.sum(@charges, config, month)
}

pub spec fn Account.last_grant(self, config: Config, month: YearMonth) -> Int {
  @grants.last_where(grant => tariffs.is_in_billing_month(config, grant.day, month))?.bytes else 0
}

pub fn Account.extra(self, config: Config, month: YearMonth) -> Size {
  claim result == @last_grant(config, month)

  @grants.last_where(grant => tariffs.renewals_since(config, month, grant.day) == 0)?.bytes else 0
}

// Returns none if visitors have no limit.
pub fn Account.limit(self, config: Config, month: YearMonth) -> Int? {
  (try config.visitor_limit).bytes + @extra(config, month)
}

pub fn Account.name_in(self, config: Config, month: YearMonth) -> Text? {
  @spellings.entry_list()
    .first_where(entry => tariffs.renewals_since(config, month, entry.key) == 0)?.value
}

pub fn Account.charge(edit self, today: Date, name: Str, bytes: Size) {
  tally.add(edit @charges, today, bytes)
  _ = @spellings.get_or_insert(today, name)
}

pub fn Account.grant(edit self, today: Date, name: Str, bytes: Size) {
  @grants.push(Grant { day: today, bytes })
  if bytes > 0 { _ = @spellings.get_or_insert(today, name) }
}

// Charges today with all that was charged to later months.
pub fn Account.bring_back(edit self, config: Config, today: Date) {
  claim tally.keeps(old @charges, @charges)

  month = tariffs.billing_month(config, today)
  for day, name in copy @spellings {
    if tariffs.renewals_since(config, month, day) > 0 and @charges.get(day) is some(bytes) {
      @charge(today, name, bytes)
    }
  }
}
