// The paid bytes of each billing month. A call is charged in full before it starts, and there are
// no refunds, since nobody knows how much of a failed piece the provider counted.
import json { Json }
import time { YearMonth }

pub type Ledger { months: Map<YearMonth, Size> = Map() }

pub Ledger is Json

pub fn Ledger.new() -> Ledger { Ledger {} }

pub fn Ledger.spent(self, month: YearMonth) -> Size { @months.get(month) else 0 }

pub spec fn Ledger.spent_after(self, month: YearMonth) -> Int {
  @months.entry_list().sum(entry => if entry.key > month { entry.value } else { 0 })
}

// The operator may have lowered the allowance to less than was already spent.
pub fn Ledger.left(self, month: YearMonth, allowance: Size) -> Size {
  max(allowance - @spent(month), 0)
}

pub fn Ledger.charge(edit self, month: YearMonth, bytes: Size, allowance: Size) -> Bool {
  claim result == ((old self).spent(month) + bytes <= allowance)
  claim @spent(month) == (old self).spent(month) + if result { bytes } else { 0 }
  claim every other: YearMonth { other == month or @spent(other) == (old self).spent(other) }

  if @spent(month) + bytes > allowance { return false }
  @months[month] = @spent(month) + bytes
  true
}

// Bytes that were charged to later months by a wrong clock were really used in this one. They stay
// on those months too, in case it's today's date that's wrong.
pub fn Ledger.bring_back(edit self, month: YearMonth) {
  claim every any_month: YearMonth { @spent(any_month) >= (old self).spent(any_month) }
  claim @spent(month) == (old self).spent(month) + (old self).spent_after(month)
  claim every other: YearMonth { other == month or @spent(other) == (old self).spent(other) }

  var total = @spent(month)
  for other, bytes in @months {
    if month.months_until(other) > 0 { total += bytes }
  }

  @months[month] = total
}
