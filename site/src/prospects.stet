// What could still become of a half-solved puzzle: which bubbles each cell might end up in.
import ./board { Board, is_in_one_piece }
import ./neighbors { neighbor_count, share_a_wall }
import ./puzzle { Puzzle }

part proofs/prospects

// A set of numbered bubbles, with a bit for each position in `Survey.homes`.
pub type Bubbles = u64
pub const most_bubbles = 64

// The facts about a puzzle that reasoning looks up again and again. `homes` has the numbered cells.
pub type Survey {
  pub readonly homes: List<Int>,
  pub readonly numbers: List<Int>,
  pub readonly beside: List<List<Int>>,
  pub readonly puzzle: ProofOnly<Puzzle>,
}
  claim @homes.size <= most_bubbles and @homes.all_distinct(home => home)
  claim @numbers.size == @homes.size and @beside.size == @puzzle.numbers.size
  claim every i, home in @homes {
    0 <= home < @beside.size and @puzzle.numbers[home] == @numbers[i]
  }
  claim every cell, number in @puzzle.numbers { number is none or @homes.has(cell) }
  claim every wall in @puzzle.walls { @beside[wall.a].has(wall.b) and @beside[wall.b].has(wall.a) }
  claim every cell, others in @beside {
    every other in others {
      0 <= other < @beside.size and any wall in @puzzle.walls { wall.across_from(cell) == other }
    }
  }

// Why there can be no solution. A bubble here is a position in `Survey.homes`.
pub type Flaw = stranded | crowded(bubble: Int) | short(bubble: Int)

pub fn Survey.new(puzzle: Puzzle) -> Survey {
  require puzzle.numbered_cells().size <= most_bubbles
  claim result.puzzle == puzzle

  homes = puzzle.numbered_cells()
  Survey {
    homes,
    numbers: homes.map(home => puzzle.numbers[home] else panic("a home has a number")),
    beside: puzzle.cells().map(cell => puzzle.walls.filter_map(wall => wall.across_from(cell))),
    puzzle: proof_only(puzzle),
  }
}

// An ending is a board on which every cell is taken, whether or not its counts are right.
pub spec fn is_ending(puzzle: Puzzle, board: Board) -> Bool {
  board.puzzle == puzzle and every bubble in board.bubble_of { puzzle.numbers[bubble] is not none }
}

pub spec fn Survey.position(self, home: Int) -> Int { @homes.find(home) else -1 }

// Whether this is an ending in which each cell goes to one of its options.
pub spec fn Survey.allows(self, options: [Bubbles], ending: Board) -> Bool {
  is_ending(@puzzle, ending)
    and options.size == @beside.size
    and every cell, home in ending.bubble_of { has_bit(options[cell], @position(home)) }
}

pub spec fn Survey.count_in(self, ending: Board, bubble: Int) -> Int {
  require 0 <= bubble < @homes.size

  neighbor_count(ending.puzzle, ending.bubble_of, @homes[bubble])
}

pub spec fn Survey.is_true_of(self, flaw: Flaw, ending: Board) -> Bool {
  match flaw {
    :stranded => false
    :crowded(bubble) => 0 <= bubble < @homes.size and @count_in(ending, bubble) > @numbers[bubble]
    :short(bubble) => 0 <= bubble < @homes.size and @count_in(ending, bubble) < @numbers[bubble]
  }
}

pub fn only(bubble: Int) -> Bubbles { u64(1) << bubble }

pub fn is_decided(options: Bubbles) -> Bool { options.count_ones() == 1 }

// Leaves each cell just those of its options that can get to it from their number.
pub fn Survey.within_reach(self, options: [Bubbles]) -> List<Bubbles> {
  require options.size == @beside.size
  claim result.size == options.size
  claim every ending: Board {
    if @allows(options, ending) { @allows(result, ending) }
  }

  var reached = List.filled(options.size, u64(0))
  for bubble, home in @homes {
    invariant every earlier in 0..bubble { has_bit(reached[@homes[earlier]], earlier) }

    reached[home] = only(bubble)
  }

  var is_spreading = true
  while is_spreading {
    invariant every bubble, home in @homes { has_bit(reached[home], bubble) }
    invariant is_spreading or @is_flooded(options, reached, options.size)

    is_spreading = false
    for cell, others in @beside {
      invariant every bubble, home in @homes { has_bit(reached[home], bubble) }
      invariant is_spreading or @is_flooded(options, reached, cell)

      var arrivals = reached[cell]
      if arrivals == options[cell] { continue }
      for i, other in others {
        invariant every earlier in 0..i {
          is_subset(reached[others[earlier]] & options[cell], arrivals)
        }

        arrivals |= reached[other] & options[cell]
      }

      if arrivals != reached[cell] { is_spreading = true }
      reached[cell] = arrivals
    }
  }

  prove every ending: Board {
    if @allows(options, ending) { @allows(reached, ending) }
  } by {
    flood_fills(self, options, reached, ending)
  }

  reached
}

// Finds something that's plainly wrong. Finding nothing doesn't mean that there's a solution.
pub fn Survey.flaw_in(self, options: [Bubbles]) -> Flaw? {
  require options.size == @beside.size
  claim every ending: Board {
    if result is some(flaw) and @allows(options, ending) { @is_true_of(flaw, ending) }
  }

  reached = @within_reach(options)
  if reached.has(0) { return :stranded }
  for bubble, outlook in @outlooks(reached) {
    prove every ending: Board {
      if @allows(reached, ending) {
        outlook.fewest_neighbors() <= @count_in(ending, bubble) <= outlook.most_neighbors()
      }
    } by {
      has_the_fewest(self, reached, bubble, outlook, ending)
      has_the_most(self, reached, bubble, outlook, ending)
    }

    if outlook.fewest_neighbors() > @numbers[bubble] { return :crowded(bubble) }
    if outlook.most_neighbors() < @numbers[bubble] { return :short(bubble) }
  }

  none
}

// A bubble has the `certain` neighbors already. It could also touch the decided cells of those in
// `decided`, and `open_cells` undecided cells, which between them could go to those in `undecided`.
data Outlook {
  certain: Bubbles = 0,
  decided: Bubbles = 0,
  undecided: Bubbles = 0,
  open_cells: Int = 0,
}

fn Outlook.fewest_neighbors(self) -> Int { @certain.count_ones() }

fn Outlook.most_neighbors(self) -> Int {
  min(Int((@decided | @undecided).count_ones()), Int(@decided.count_ones()) + @open_cells)
}

fn Survey.outlooks(self, options: [Bubbles]) -> List<Outlook> {
  proved require options.size == @beside.size
  claim result.size == @homes.size
  claim every bubble, outlook in result { @foresees(options, bubble, outlook, options.size) }

  var outlooks = List.filled(@homes.size, Outlook {})
  for cell, others in @beside {
    invariant every bubble, outlook in outlooks { @foresees(options, bubble, outlook, cell) }

    var could_touch: Bubbles = 0
    var do_touch: Bubbles = 0
    for i, other in others {
      invariant every bubble in 0..64 {
        has_bit(could_touch, bubble)
          == any earlier in 0..i { has_bit(options[others[earlier]], bubble) }
      }

      invariant every bubble in 0..64 {
        if has_bit(do_touch, bubble) { @must_touch(options, bubble, cell) }
      }

      could_touch |= options[other]
      if is_decided(options[other]) { do_touch |= options[other] }
    }

    while could_touch != 0 {
      invariant every waiting in 0..64 {
        if has_bit(could_touch, waiting) { @may_touch(options, waiting, cell) }
      }

      invariant every i, seen in outlooks {
        @foresees(options, i, seen, if has_bit(could_touch, i) { cell } else { cell + 1 })
      }

      bubble = Int(could_touch.trailing_zeros())
      could_touch ^= only(bubble)
      neighbors = options[cell] & ~only(bubble)
      edit outlook = outlooks[bubble]
      spec before = outlook
      if is_decided(options[cell]) {
        outlook.decided |= neighbors
        if (do_touch & only(bubble)) != 0 { outlook.certain |= neighbors }
      } else {
        outlook.undecided |= neighbors
        outlook.open_cells += 1
      }

      proof foresees_one_more(self, options, bubble, cell, before, outlook)
    }
  }

  outlooks
}
