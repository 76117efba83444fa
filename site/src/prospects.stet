// What could still become of a half-solved puzzle: which bubbles each cell might end up in.
import ./puzzle { Puzzle }

// A set of numbered bubbles, with a bit for each position in `Survey.homes`.
pub type Bubbles = u64
pub const most_bubbles = 64

// The facts about a puzzle that reasoning looks up again and again. `homes` has the numbered cells.
pub data Survey { homes: List<Int>, numbers: List<Int>, beside: List<List<Int>> }

// Why there can be no solution. A bubble here is a position in `Survey.homes`.
pub type Flaw = stranded | crowded(bubble: Int) | short(bubble: Int)

pub fn Survey.new(puzzle: Puzzle) -> Survey {
  require puzzle.numbered_cells().size <= most_bubbles

  Survey {
    homes: puzzle.numbered_cells(),
    numbers: puzzle.numbers.filter_map(number => number),
    beside: puzzle.cells().map(cell => puzzle.walls.filter_map(wall => wall.across_from(cell))),
  }
}

pub fn only(bubble: Int) -> Bubbles { u64(1) << bubble }

pub fn is_decided(options: Bubbles) -> Bool { options.count_ones() == 1 }

// Leaves each cell just those of its options that can get to it from their number.
pub fn Survey.within_reach(self, options: [Bubbles]) -> List<Bubbles> {
  var reached = List.filled(options.size, u64(0))
  for bubble, home in @homes { reached[home] = only(bubble) }
  var is_spreading = true
  while is_spreading {
    is_spreading = false
    for cell, others in @beside {
      var arrivals = reached[cell]
      if arrivals == options[cell] { continue }
      for other in others { arrivals |= reached[other] & options[cell] }
      if arrivals != reached[cell] { is_spreading = true }
      reached[cell] = arrivals
    }
  }

  reached
}

// Finds something that's plainly wrong. Finding nothing doesn't mean that there's a solution.
pub fn Survey.flaw_in(self, options: [Bubbles]) -> Flaw? {
  reached = @within_reach(options)
  if reached.has(0) { return :stranded }
  for bubble, outlook in @outlooks(reached) {
    if outlook.fewest_neighbors() > @numbers[bubble] { return :crowded(bubble) }
    if outlook.most_neighbors() < @numbers[bubble] { return :short(bubble) }
  }

  none
}

// A bubble has the `certain` neighbors already. It could also touch the decided cells of those in
// `decided`, and `open_cells` undecided cells, which between them could go to those in `undecided`.
data Outlook {
  certain: Bubbles = 0,
  decided: Bubbles = 0,
  undecided: Bubbles = 0,
  open_cells: Int = 0,
}

fn Outlook.fewest_neighbors(self) -> Int { @certain.count_ones() }

fn Outlook.most_neighbors(self) -> Int {
  min(Int((@decided | @undecided).count_ones()), Int(@decided.count_ones()) + @open_cells)
}

fn Survey.outlooks(self, options: [Bubbles]) -> List<Outlook> {
  var outlooks = List.filled(@homes.size, Outlook {})
  for cell, others in @beside {
    var could_touch: Bubbles = 0
    var do_touch: Bubbles = 0
    for other in others {
      could_touch |= options[other]
      if is_decided(options[other]) { do_touch |= options[other] }
    }

    while could_touch != 0 {
      bubble = Int(could_touch.trailing_zeros())
      could_touch ^= only(bubble)
      neighbors = options[cell] & ~only(bubble)
      edit outlook = outlooks[bubble]
      if is_decided(options[cell]) {
        outlook.decided |= neighbors
        if (do_touch & only(bubble)) != 0 { outlook.certain |= neighbors }
      } else {
        outlook.undecided |= neighbors
        outlook.open_cells += 1
      }
    }
  }

  outlooks
}
