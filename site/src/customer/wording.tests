import ../seals { Seal }

expect Language.italian.money(123_405) == "1.234,05 €"
expect Language.english.money(123_405) == "€1,234.05"

test "a part that wears says how in both languages" {
  for part in Part.all {
    expect (Language.italian.names_of(part).symptom is none) == (repair_of(part).symptom is none)
  }
}

test "no two lines of a copy can have the same name" {
  language = each(Language.english, :italian)
  names = Part.all.map(part => "{language.item_name(:spare(part))}")
    + Seal.all.map(seal => "{language.item_name(:seal(seal))}")
    + Part.all.map(part => "{language.names_of(part).repair}")
  expect Set.of(names).size == names.size
}
