// Says which foam is meant, whether it's one of the 36 or a fresh one.
import ./catalog { FoamNumber, foam_count }
import ./fresh { Name }

pub type FoamId = numbered(FoamNumber) | fresh(Name)

pub fn FoamId.heading(self) -> Text {
  match self {
    :numbered(number) => "Foam {number} of {foam_count} · {catalog.chapter_of(number).title}"
    :fresh(name) => "Fresh · {name.title()}"
  }
}

pub fn FoamId.address(self) -> Href {
  match self {
    :numbered(number) => "?foam={number}"
    :fresh(name) => "?fresh={name.slug()}"
  }
}
