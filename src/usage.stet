// The attendant's report of who has used this billing month's paid data.
import error
import printf
import time { YearMonth }
import unicode
import ./board { size_text }
import ./config { Config }
import ./ledger { Ledger }

data Row { name: Text, used: Int, limit: Int? }

fn rows(ledger: Ledger, config: Config, month: YearMonth) -> List<Row> {
  ledger.accounts
    .filter_map((_, account) => {
      used = account.used(config, month)
      if used == 0 and account.extra(config, month) == 0 { return none }

      // Each charge and grant records a name.
      name = account.name_in(config, month)
        else fail error.other("state.json is damaged: a visitor has no name")
      Row { name, used, limit: account.limit(config, month) }
    })
    .sorted_by(row => (-row.used, unicode.lower(row.name)))
}

pub fn render(ledger: Ledger, config: Config, month: YearMonth) -> Text {
  (spent, large) = (ledger.spent(config, month), ledger.spent_on_large(config, month))
  var text = "Paid this month: {size_text(spent)} of {size_text(config.allowance.bytes)}\n"
  text.add("Large files: {size_text(large)} of {size_text(config.large_allowance())}\n")
  text.add("Small files and lookups: {size_text(spent - large)}\n")
  for Row { name, used, limit } in rows(ledger, config, month) {
    of_limit = if limit is some(most) { " of {size_text(most)}" } else { "" }
    text.add("{printf.replace_control_chars(name)}: {size_text(used)}{of_limit}\n")
  }

  text
}
