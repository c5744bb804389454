// The attendant's report of who has used this billing month's paid data.
import printf
import time { YearMonth }
import unicode
import ./board { size_text }
import ./config { Config }
import ./ledger { Ledger }

data Row { name: Text, used: Int }

fn rows(ledger: Ledger, config: Config, month: YearMonth) -> List<Row> {
  ledger.accounts
    .filter_map((_, account) => {
      Row { name: try account.name_in(config, month), used: account.used(config, month) }
    })
    .sorted_by(row => (-row.used, unicode.lower(row.name)))
}

pub fn render(ledger: Ledger, config: Config, month: YearMonth) -> Text {
  (spent, large) = (ledger.spent(config, month), ledger.spent_on_large(config, month))
  var text = "Paid this month: {size_text(spent)} of {size_text(config.allowance.bytes)}\n"
  text.add("Large files: {size_text(large)} of {size_text(config.large_allowance())}\n")
  text.add("Small files and lookups: {size_text(spent - large)}\n")
  for Row { name, used } in rows(ledger, config, month) {
    of_limit = if config.visitor_limit is some(limit) { " of {size_text(limit.bytes)}" } else { "" }
    text.add("{printf.replace_control_chars(name)}: {size_text(used)}{of_limit}\n")
  }

  text
}
