test "a name reads back as it was written" (name: Name) {
  expect Name.from_slug(name.slug()) == name
}

expect Name.from_slug("suds-1") == Name { size: :suds, number: 1 }
expect Name.from_slug("spindrift-999999")?.title() == "Spindrift 999999"

test "a name is in lower case, with a plain number from 1 to 999999" {
  number = each("0", "007", "1000000", "+7", "-7", "7-", "7 ", "7.0", "", "99999999999999999999")
  expect Name.from_slug("lather-{number}") is none
  expect Name.from_slug(each("Lather-7", "huge-5", "lessons-1", "lather", "-7", "")) is none
}
