// Where an address or a button leads: to a foam, or to a search that will find one.
import ./catalog { FoamNumber }
import ./foam_id { FoamId }
import ./fresh { Name }

// A search is for the first fresh foam from `start` on that has no number above 9.
pub type Destination = foam(FoamId) | search(start: Name)

pub fn Destination.heading(self) -> Text {
  match self {
    :foam(foam) => foam.heading()
    :search(start) => "Fresh · {start.size.title}"
  }
}

pub fn Destination.is_lesson(self) -> Bool {
  self is :foam(:numbered(number)) and catalog.chapter_of(number) == :lessons
}

pub fn Destination.address(self) -> Href {
  match self {
    :foam(foam) => foam.address()
    :search(start) => "?single-digits-from={start.slug()}"
  }
}

// Reads an address's `fresh`, `foam` and `single-digits-from`. Only the first that it has counts.
pub fn Destination.from_query(
  fresh_slug: Str?,
  foam_number: Str?,
  start_slug: Str?,
) -> Destination? {
  // A link never opens a foam that it doesn't name.
  claim if result is some(:foam(:fresh(name))) { fresh_slug == name.slug() }
  claim if result is some(:foam(:numbered(number))) {
    fresh_slug is none and foam_number?.to_int() == number
  }

  claim if result is some(:search(start)) {
    fresh_slug is none and foam_number is none and start_slug == start.slug()
  }

  if fresh_slug is some(slug) { return :foam(:fresh(try Name.from_slug(slug))) }
  if foam_number is some(digits) {
    return :foam(:numbered(try FoamNumber.of(try digits.to_int())))
  }

  :search(try Name.from_slug(try start_slug))
}
