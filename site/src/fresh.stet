// The names of the foams that the page makes for itself.
import json { Json }

pub const last_number = 999999
pub type FreshNumber = Int where 1 <= it <= last_number

pub table FoamSize | title: Str  | cells: Size | most_numbers: Int {
  suds             | "Suds"      | 15          | 6
  lather           | "Lather"    | 24          | 10
  froth            | "Froth"     | 36          | 15
  spindrift        | "Spindrift" | 52          | 24
}

FoamSize is Json

pub data Name { size: FoamSize, number: FreshNumber }
Name is Json

pub fn Name.title(self) -> Text { "{@size.title} {@number}" }

// The name as it's written in an address.
pub fn Name.slug(self) -> Text { "{@size.name}-{@number}" }

pub fn Name.from_slug(slug: Str) -> Name? {
  // A foam has only one spelling.
  claim if result is some(name) { name.slug() == slug }

  (size, some(digits)) = slug.cut('-') else return none
  name = Name {
    size: try FoamSize.from_name(size),
    number: try FreshNumber.of(try digits.to_int()),
  }

  if name.slug() == slug { name } else { none }
}
