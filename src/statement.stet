// Awards as payroll pays them, with a line for each person and currency. Amounts are in cents, and
// nothing is converted.
import server/members { Members }
import ../share/terms { Currency }
import ./account { Names }
import ./state

// What one deal adds to a line.
pub data Source { key deal_id: Text, lessee: Text, cents: Int }

// One award.
pub data Item { person_id: Text, currency: Currency, source: Source }

pub data Payee { key id: Text, name: Text, email: Text, is_disabled: Bool }

pub data Line { payee: Payee, currency: Currency, cents: Int, sources: List<Source> }

pub data Total { key currency: Currency, cents: Int }

pub data Statement { lines: List<Line>, totals: List<Total> }

pub fn Statement.new(items: [Item], names: Names, accounts: Members) -> Statement {
  Statement { lines: lines_of(items, id => Payee(id, names, accounts)), totals: totals_of(items) }
}

fn Payee.new(id: Str, names: Names, accounts: Members) -> Payee {
  member = accounts.get(id) else panic("a teammate's account is never removed")
  Payee { id, name: account.name_of(names, id), email: member.name, is_disabled: member.disabled }
}

fn lines_of(items: [Item], payee_of: fn(Text) -> Payee) -> List<Line> {
  var sources = Map<(Text, Currency), List<Source>>()
  for item in items {
    sources.get_or_insert((item.person_id, item.currency), []).push(item.source)
  }

  lines = sources.map((key, found) => Line {
    payee: payee_of(key.0),
    currency: key.1,
    cents: found.sum(source => source.cents),
    sources: found,
  })

  lines.sorted_by(
    line => (state.name_key(line.payee.name), line.payee.email[..], line.currency.code)
  )
}

// These go by currency code.
pub fn totals_of(items: [Item]) -> List<Total> {
  used = Currency.all.filter(currency => items.any(item => item.currency == currency))
  used.sorted_by(currency => currency.code).map(currency => Total {
    currency,
    cents: items.filter(item => item.currency == currency).sum(item => item.source.cents),
  })
}
