// Some fresh foams, so that tests of how a foam plays needn't wait for them to be made.
import crc
import ./catalog { foam_count }
import ./level { Level, Recipe }
import ./puzzle { Puzzle }

// blower.tests checks that these are what the names give. Players' links and saved marks rely on
// that, so if one differs, put the code back as it was, and don't change its line.
pub const fresh_samples: List<(Text, Recipe)> = [
  ("suds-1", Recipe(1000001, "3132....2.....1")),
  ("suds-7", Recipe(1000007, "1.3...3111.....")),
  ("suds-9", Recipe(2000009, "..4.4.2.3..3.4.")),
  ("suds-999999", Recipe(1999999, "....221....33.3")),
  ("lather-11", Recipe(2000011, "...5...322.322.6..36....")),
  ("lather-4821", Recipe(1004821, ".55.........336.413.5..1")),
  ("froth-5", Recipe(2000005, "..3..3..2151...5a.4...2.44....3.1..2")),
  ("froth-312", Recipe(1000312, "....324.4..62.12.81.3.2.33...2......")),
  ("froth-471158", Recipe(1471158, "6.14.1...2141.4..7.5.....45.....34..")),
  ("froth-511505", Recipe(2511505, "31..79..22.25..33....8..5..3.2...3..")),
  ("spindrift-1", Recipe(1000001, "e.3....1.6338233...3....2...24..22.12...4292.23.....")),
  ("spindrift-27", Recipe(3000027, "..23...54...223.35.2..3........957..34.52421.493....")),
  ("spindrift-999999", Recipe(1999999, ".5..b..261..5..454...2.4....3..2...2..7424.23..5324.")),
]

pub const level_count = foam_count + fresh_samples.size

// The catalog's foams by their numbers, and then the fresh ones.
pub fn level_at(number: Int) -> Level {
  if number <= foam_count { return catalog.load(number) }
  Level(fresh_samples[number - foam_count - 1].1)
}

pub fn fresh_level(slug: Str) -> Level {
  Level(fresh_samples.first_where(sample => sample.0 == slug)?.1 else panic("that's no sample"))
}

// A checksum that pins these puzzles. Saved marks go by a wall's position in the list, so the order
// of the walls is part of a foam.
pub fn fingerprint(puzzles: [Puzzle]) -> Text {
  spellings = puzzles.map(puzzle => {
    numbers = puzzle.numbers.map(number => number.map(it => "{it}") else ".")
    (numbers + puzzle.walls.map(wall => "{wall.a}-{wall.b}")).join(" ")
  })

  crc.crc32(0, spellings.join(",")).hex(8)
}
