// The foams that there are to play, which are numbered from 1. Each came from `generator.generate`,
// and each chapter is roughly in order of how many numbers its steps depend on.
import ./level { Level, Recipe }

pub const foam_count = 36
pub type FoamNumber = Int where 1 <= it <= foam_count

pub table Chapter | title: Str      | first: FoamNumber | last: FoamNumber {
  lessons         | "First breaths" | 1                 | 4
  suds            | "Suds"          | 5                 | 12
  lather          | "Lather"        | 13                | 20
  froth           | "Froth"         | 21                | 28
  spindrift       | "Spindrift"     | 29                | 36
}

pub fn chapter_of(number: FoamNumber) -> Chapter {
  Chapter.all.first_where(chapter => number <= chapter.last) else panic("every foam has a chapter")
}

pub fn recipe_for(number: FoamNumber) -> Recipe { recipes[number - 1] }

pub fn load(number: FoamNumber) -> Level { Level(recipe_for(number)) }

const recipes: List<Recipe> = [
  // First breaths
  Recipe(3, "11.13.."),
  Recipe(16, "12..33.1."),
  Recipe(11, "2...3.3.2"),
  Recipe(7, "43.2.2.1.4."),
  // Suds
  Recipe(104, "3.1.2...14..1.."),
  Recipe(105, ".2.1.243.2....."),
  Recipe(102, ".2.1..331.....2"),
  Recipe(101, ".4..13....2..33"),
  Recipe(111, "..3..31.23....4"),
  Recipe(106, "5..4.2...4...32"),
  Recipe(100, "1.12.4.1..3...."),
  Recipe(107, "4.....22...33.2"),
  // Lather
  Recipe(204, ".....13.1...2.5..43214.."),
  Recipe(211, "..4...5..3.1...112.45.2."),
  Recipe(206, "..5.5..33...62..323...4."),
  Recipe(203, ".1...6....2.45422...7..3"),
  Recipe(207, ".2.1...52..5564..2.2...."),
  Recipe(201, "1.7..2..123.3....25.2..."),
  Recipe(210, "5.64.....5...6.3.5..32.1"),
  Recipe(200, "..4...1353..35.3.....1.8"),
  // Froth
  Recipe(301, "22....5....2.62.4...34.64..6.5.1...4"),
  Recipe(300, "3.3..6...7...42.7....31..3.33.24...1"),
  Recipe(308, ".4......7.33.....231..33..34453..4.."),
  Recipe(311, ".8.64.2.3....723..2.38......2..32.3."),
  Recipe(302, ".26.1...22323.a..27........32....1.4"),
  Recipe(305, "6....3.2.9..3..4.421..24...6.12...3."),
  Recipe(304, "25...3.....23.6...2...3..2.426.31.6."),
  Recipe(310, "3.22.22.7.....3.2...5293.....5..6..5"),
  // Spindrift
  Recipe(418, ".512.........1..25..c252..3.4.....3..463...317.2..34"),
  Recipe(419, "7..7.3.8.46.....723....3.3.1242..42..1.3....2....5.3"),
  Recipe(401, "3....3..a35.4..2....25...1....d4..23.23544...44..4.."),
  Recipe(400, "5.....4..1......42...56..6f3.3....3.2..513.33637..4."),
  Recipe(402, ".a.3.3.4.3....3332...4...3.48....a321..4...553....2."),
  Recipe(405, "3.1..2....523........3232.2..49.3....e.7.23.5...66.3"),
  Recipe(403, "..376..1.39.24.4......4..1....3.4.3.24..2.2.4.4...44"),
  Recipe(411, "..2.4.27b..2.23...2...3...3.24...6...384......3.4522"),
]
