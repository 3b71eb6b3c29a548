fn item(person_id: Str, currency: Currency, deal_id: Str, cents: Int) -> Item {
  Item { person_id, currency, source: Source { deal_id, lessee: "Tern Air", cents } }
}

fn line_for(name: Str, email: Str, currency: Currency) -> Line {
  Line {
    payee: Payee { id: email, name, email, is_disabled: false },
    currency,
    cents: 1,
    sources: [],
  }
}

test "a line adds up one person's awards in one currency, and keeps its deals" {
  items = [
    item("Ann", :usd, "tern", 10_200_00),
    item("Bo", :usd, "tern", 9_750_00),
    item("Ann", :eur, "auk", 2_000_10),
    item("Ann", :usd, "skua", 3_750_00),
  ]

  lines = sums_of(items)
  expect lines.map(line => "{line.person_id} {line.currency.code} {line.cents}")
    == ["Ann USD 1395000", "Bo USD 975000", "Ann EUR 200010"]
  expect lines[0].sources == [items[0].source, items[3].source]
  expect totals_of(items)
    == [Total { currency: :eur, cents: 2_000_10 }, Total { currency: :usd, cents: 23_700_00 }]
}

test "lines go by name ignoring case, then email, then currency code" {
  expected = [
    line_for("ann", "z", :usd),
    line_for("bo", "a", :aed),
    line_for("bo", "a", :usd),
    line_for("Bo", "b", :chf),
    line_for(" cy", "a", :usd),
    line_for("Cy K", "a", :usd),
    line_for("éa", "a", :usd),
    line_for("Éb", "a", :usd),
  ]

  expect in_order(expected.reversed()) == expected
}

expect sums_of([]).is_empty() and totals_of([]).is_empty()
