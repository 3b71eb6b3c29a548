// Awards as payroll pays them, with a line for each person and currency. Amounts are in cents, and
// nothing is converted.
import server/members { Members }
import ../share/terms { Currency }
import ./account { Names }
import ./user_name { name_key }

// What one deal adds to a line.
pub data Source { key deal_id: Text, lessee: Text, cents: Int }

// One award.
pub data Item { person_id: Text, currency: Currency, source: Source }

pub data Payee { key id: Text, name: Text, email: Text, is_disabled: Bool }

pub data Line { payee: Payee, currency: Currency, cents: Int, sources: List<Source> }

pub data Total { key currency: Currency, cents: Int }

pub data Statement { lines: List<Line>, totals: List<Total> }

pub fn Statement.new(items: [Item], names: Names, accounts: Members) -> Statement {
  // Each line is the sum of one person's awards in one currency.
  claim every line in result.lines { line.cents == owed(items, line.payee.id, line.currency) }

  // Each award has a line, and nobody has two in one currency.
  claim every item in items {
    any line in result.lines {
      line.payee.id == item.person_id and line.currency == item.currency
    }
  }

  claim result.lines.all_distinct(line => (line.payee.id, line.currency))

  // In each currency, no cent is lost or made.
  claim every currency: Currency {
    result.lines.sum(line => if line.currency == currency { line.cents } else { 0 })
      == cents_in(items, currency)
  }

  claim every total in result.totals { total.cents == cents_in(items, total.currency) }

  lines = sums_of(items).map(it => Line {
    payee: Payee(it.person_id, names, accounts),
    currency: it.currency,
    cents: it.cents,
    sources: it.sources,
  })

  Statement { lines: in_order(lines), totals: totals_of(items) }
}

fn Payee.new(id: Str, names: Names, accounts: Members) -> Payee {
  claim result.id == id

  member = accounts.get(id) else panic("a teammate's account is never removed")
  Payee { id, name: account.name_of(names, id), email: member.name, is_disabled: member.disabled }
}

// A line whose payee has yet to be looked up.
type Sum { person_id: Text, currency: Currency, cents: Int, sources: List<Source> }

fn sums_of(items: [Item]) -> List<Sum> {
  claim every it in result { it.cents == owed(items, it.person_id, it.currency) }
  claim every item in items {
    any it in result {
      it.person_id == item.person_id and it.currency == item.currency
    }
  }

  claim result.all_distinct(it => (it.person_id, it.currency))
  claim every currency: Currency {
    result.sum(it => if it.currency == currency { it.cents } else { 0 })
      == cents_in(items, currency)
  }

  groups = items.group_by(line_key)
  sums = groups.map((key, theirs) => Sum {
    person_id: key.0,
    currency: key.1,
    cents: theirs.sum(item => item.source.cents),
    sources: theirs.map(item => copy item.source),
  })

  prove every key, theirs in groups {
    identical(theirs, items.filter(item => item.person_id == key.0 and item.currency == key.1))
  }

  prove every it in sums { it.cents == owed(items, it.person_id, it.currency) }

  // A group is all in one currency, and the groups add up to the items.
  prove every currency: Currency {
    every entry in groups.entry_list() {
      entry.value.sum(item => part_in(item, currency))
        == if entry.key.1 == currency { entry.value.sum(item => item.source.cents) } else { 0 }
    }
  }

  prove every currency: Currency {
    sums.sum(it => if it.currency == currency { it.cents } else { 0 })
      == groups.entry_list().sum(entry => entry.value.sum(item => part_in(item, currency)))
  }

  prove every currency: Currency {
    groups.entry_list().sum(entry => entry.value.sum(item => part_in(item, currency)))
      == cents_in(items, currency)
  } by {
    sum_by_groups(items, line_key, groups, item => part_in(item, currency))
  }

  sums
}

fn line_key(item: Item) -> (Text, Currency) { (item.person_id, item.currency) }

fn in_order(lines: [Line]) -> List<Line> {
  claim is_permutation(result, lines)

  lines.sorted_by(line => (name_key(line.payee.name), line.payee.email[..], line.currency.code))
}

// These go by currency code.
pub fn totals_of(items: [Item]) -> List<Total> {
  claim every total in result { total.cents == cents_in(items, total.currency) }
  claim every item in items {
    any total in result { total.currency == item.currency }
  }

  used = Currency.all.filter(currency => items.any(item => item.currency == currency))
  used.sorted_by(currency => currency.code).map(currency => Total {
    currency,
    cents: items.filter(item => item.currency == currency).sum(item => item.source.cents),
  })
}

spec fn owed(items: [Item], person_id: Text, currency: Currency) -> Int {
  items
    .filter(item => item.person_id == person_id and item.currency == currency)
    .sum(item => item.source.cents)
}

spec fn cents_in(items: [Item], currency: Currency) -> Int {
  items.sum(item => part_in(item, currency))
}

spec fn part_in(item: Item, currency: Currency) -> Int {
  if item.currency == currency { item.source.cents } else { 0 }
}
