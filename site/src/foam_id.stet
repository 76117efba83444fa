// Says which foam is meant, whether it's one of the 36 or a fresh one.
import ./catalog { FoamNumber, foam_count }
import ./fresh { Name }

// `single_digit_from` is the first fresh foam from that name on with no number above 9. Once it has
// been found, it goes by its own name.
pub type FoamId = numbered(FoamNumber) | fresh(Name) | single_digit_from(Name)

pub fn FoamId.heading(self) -> Text {
  match self {
    :numbered(number) => "Foam {number} of {foam_count} · {catalog.chapter_of(number).title}"
    :fresh(name) => "Fresh · {name.title()}"
    :single_digit_from(start) => "Fresh · {start.size.title}"
  }
}

pub fn FoamId.is_lesson(self) -> Bool {
  self is :numbered(number) and catalog.chapter_of(number) == :lessons
}

pub fn FoamId.address(self) -> Href {
  match self {
    :numbered(number) => "?foam={number}"
    :fresh(name) => "?fresh={name.slug()}"
    :single_digit_from(start) => "?single-digits-from={start.slug()}"
  }
}

// Reads an address's `fresh`, `foam` and `single-digits-from`. Only the first that it has counts.
pub fn FoamId.from_query(fresh_slug: Str?, foam_number: Str?, start_slug: Str?) -> FoamId? {
  // A link never opens a foam that it doesn't name.
  claim if result is some(:fresh(name)) { fresh_slug == name.slug() }
  claim if result is some(:numbered(number)) {
    fresh_slug is none and foam_number?.to_int() == number
  }

  claim if result is some(:single_digit_from(start)) {
    fresh_slug is none and foam_number is none and start_slug == start.slug()
  }

  if fresh_slug is some(slug) { return :fresh(try Name.from_slug(slug)) }
  if foam_number is some(digits) { return :numbered(try FoamNumber.of(try digits.to_int())) }
  :single_digit_from(try Name.from_slug(try start_slug))
}
