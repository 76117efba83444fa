// Says which foam is meant, whether it's one of the 36 or a fresh one.
import ./catalog { FoamNumber, foam_count }
import ./fresh { Name }

pub type FoamId = numbered(FoamNumber) | fresh(Name)

pub fn FoamId.heading(self) -> Text {
  match self {
    :numbered(number) => "Foam {number} of {foam_count} · {catalog.chapter_of(number).title}"
    :fresh(name) => "Fresh · {name.title()}"
  }
}

pub fn FoamId.is_lesson(self) -> Bool {
  self is :numbered(number) and catalog.chapter_of(number) == :lessons
}

pub fn FoamId.address(self) -> Href {
  match self {
    :numbered(number) => "?foam={number}"
    :fresh(name) => "?fresh={name.slug()}"
  }
}

// Reads an address's `fresh` and `foam`. If it has both, only `fresh` counts.
pub fn FoamId.from_query(fresh_slug: Str?, foam_number: Str?) -> FoamId? {
  // A link never opens a foam that it doesn't name.
  claim if result is some(:fresh(name)) { fresh_slug == name.slug() }
  claim if result is some(:numbered(number)) {
    fresh_slug is none and foam_number?.to_int() == number
  }

  if fresh_slug is some(slug) { return :fresh(try Name.from_slug(slug)) }
  :numbered(try FoamNumber.of(try foam_number?.to_int()))
}
