fn item(person_id: Str, currency: Currency, deal_id: Str, cents: Int) -> Item {
  Item { person_id, currency, source: Source { deal_id, lessee: "Tern Air", cents } }
}

// An id here is a name and an address, as in "Ann/ann@example.com".
fn payee(id: Str) -> Payee {
  (name, email) = id.cut('/')
  Payee { id, name, email: email else "", is_disabled: false }
}

test "a line adds up one person's awards in one currency, and keeps its deals" {
  items = [
    item("Ann", :usd, "tern", 10_200_00),
    item("Bo", :usd, "tern", 9_750_00),
    item("Ann", :eur, "auk", 2_000_10),
    item("Ann", :usd, "skua", 3_750_00),
  ]

  lines = lines_of(items, id => payee(id))
  expect lines.map(line => "{line.payee.name} {line.currency.code} {line.cents}")
    == ["Ann EUR 200010", "Ann USD 1395000", "Bo USD 975000"]
  expect lines[1].sources == [items[0].source, items[3].source]
  expect totals_of(items)
    == [Total { currency: :eur, cents: 2_000_10 }, Total { currency: :usd, cents: 23_700_00 }]
}

test "lines go by name ignoring case, then email, then currency code" {
  in_order = [
    item("ann/z", :usd, "deal", 1),
    item("bo/a", :aed, "deal", 2),
    item("bo/a", :usd, "deal", 3),
    item("Bo/b", :chf, "deal", 4),
    item(" cy/a", :usd, "deal", 5),
    item("Cy K/a", :usd, "deal", 6),
    item("éa/a", :usd, "deal", 7),
    item("Éb/a", :usd, "deal", 8),
  ]

  expect lines_of(in_order.reversed(), id => payee(id)).map(line => line.cents)
    == [1, 2, 3, 4, 5, 6, 7, 8]
}

expect lines_of([], id => payee(id)).is_empty() and totals_of([]).is_empty()
