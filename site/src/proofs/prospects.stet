// Why the flaws that prospects.stet finds are real.
part of prospects

// Whether nothing more can spread into the first `done` cells.
spec fn Survey.is_flooded(self, options: [Bubbles], reached: [Bubbles], done: Int) -> Bool {
  require options.size == @beside.size, reached.size == @beside.size, done <= @beside.size

  every cell in 0..done {
    every other in @beside[cell] { is_subset(reached[other] & options[cell], reached[cell]) }
  }
}

spec fn is_subset(some_bubbles: Bubbles, all: Bubbles) -> Bool {
  every bubble in 0..64 {
    if has_bit(some_bubbles, bubble) { has_bit(all, bubble) }
  }
}

// A bubble is in one piece, so a flood from its number gets to all of its cells.
proof fn flood_fills(survey: Survey, options: [Bubbles], reached: [Bubbles], ending: Board) {
  require survey.allows(options, ending), reached.size == options.size
  require survey.is_flooded(options, reached, options.size)
  require every bubble, home in survey.homes { has_bit(reached[home], bubble) }
  claim survey.allows(reached, ending)

  is_wet = range_list(0, reached.size)
    .map(cell => has_bit(reached[cell], survey.position(ending.bubble_of[cell])))
  prove every i, wall in ending.puzzle.walls {
    if ending.marks[i] == :popped { is_wet[wall.a] == is_wet[wall.b] }
  } by {
    prove is_subset(reached[wall.a] & options[wall.b], reached[wall.b])
    prove is_subset(reached[wall.b] & options[wall.a], reached[wall.a])
  }

  prove every cell in 0..reached.size { is_wet[cell] } by { is_in_one_piece(ending, is_wet, cell) }
}

spec fn Survey.may_touch(self, options: [Bubbles], bubble: Int, cell: Int) -> Bool {
  require options.size == @beside.size, 0 <= cell < @beside.size

  any other in @beside[cell] { has_bit(options[other], bubble) }
}

spec fn Survey.must_touch(self, options: [Bubbles], bubble: Int, cell: Int) -> Bool {
  require options.size == @beside.size, 0 <= cell < @beside.size

  any other in @beside[cell] {
    is_decided(options[other]) and has_bit(options[other], bubble)
  }
}

spec fn Survey.open_cells(self, options: [Bubbles], bubble: Int, done: Int) -> [Int] {
  require options.size == @beside.size, 0 <= done <= @beside.size

  range_list(0, done)
    .filter(cell => @may_touch(options, bubble, cell) and not is_decided(options[cell]))
}

// Whether this outlook takes account of the first `done` cells.
spec fn Survey.foresees(
  self,
  options: [Bubbles],
  bubble: Int,
  outlook: Outlook,
  done: Int,
) -> Bool {
  opaque

  require options.size == @beside.size, 0 <= done <= @beside.size

  outlook.open_cells == @open_cells(options, bubble, done).size
    and (every other in 0..64 {
      if has_bit(outlook.certain, other) {
        other != bubble and any cell in 0..done {
          is_decided(options[cell])
            and has_bit(options[cell], other)
            and @must_touch(options, bubble, cell)
        }
      }
    })
    and every cell in 0..done {
      every other in 0..64 {
        if @may_touch(options, bubble, cell) and other != bubble and has_bit(options[cell], other) {
          if is_decided(options[cell]) {
            has_bit(outlook.decided, other)
          } else {
            has_bit(outlook.undecided, other)
          }
        }
      }
    }
}

// One more cell that the bubble may touch is taken into account.
proof fn foresees_one_more(
  survey: Survey,
  options: [Bubbles],
  bubble: Int,
  cell: Int,
  before: Outlook,
  after: Outlook,
) {
  require options.size == survey.beside.size, 0 <= cell < options.size, 0 <= bubble < 64
  require survey.foresees(options, bubble, before, cell), survey.may_touch(options, bubble, cell)
  require is_subset(before.decided, after.decided), is_subset(before.undecided, after.undecided)
  require after.open_cells == before.open_cells + Int(not is_decided(options[cell]))
  require every other in 0..64 {
    if other != bubble and has_bit(options[cell], other) {
      has_bit(if is_decided(options[cell]) { after.decided } else { after.undecided }, other)
    }
  }

  require every other in 0..64 {
    if has_bit(after.certain, other) and not has_bit(before.certain, other) {
      other != bubble
        and is_decided(options[cell])
        and has_bit(options[cell], other)
        and survey.must_touch(options, bubble, cell)
    }
  }

  claim survey.foresees(options, bubble, after, cell + 1)
}

spec fn listed(bubbles: Bubbles) -> [Int] {
  range_list(0, 64).filter(bubble => has_bit(bubbles, bubble))
}

proof fn ones_below(bubbles: Bubbles, n: Int) {
  require 0 <= n <= 64
  claim count_ones(bubbles, n) == range_list(0, n).count(bubble => has_bit(bubbles, bubble))

  if n > 0 { ones_below(bubbles, n - 1) }
}

proof fn ones_are_listed(bubbles: Bubbles) {
  claim bubbles.count_ones() == listed(bubbles).size

  ones_below(bubbles, 64)
}

pub proof fn decided_once(options: Bubbles, first: Int, second: Int) {
  require is_decided(options), has_bit(options, first), has_bit(options, second)
  claim first == second

  ones_are_listed(options)
  prove listed(options).has(first) and listed(options).has(second)
}

spec fn neighbors_in(ending: Board, home: Int) -> [Int] {
  claim result.size == neighbor_count(ending.puzzle, ending.bubble_of, home)

  range_list(0, ending.bubble_of.size)
    .filter(other => share_a_wall(ending.puzzle, ending.bubble_of, home, other))
}

// Each certain neighbor is a different neighbor of the finished bubble.
proof fn has_the_fewest(
  survey: Survey,
  options: [Bubbles],
  bubble: Int,
  outlook: Outlook,
  ending: Board,
) {
  require survey.allows(options, ending), 0 <= bubble < survey.homes.size
  require survey.foresees(options, bubble, outlook, options.size)
  claim outlook.certain.count_ones() <= survey.count_in(ending, bubble)

  home = survey.homes[bubble]
  prove every cell in 0..options.size {
    every other in 0..64 {
      if is_decided(options[cell]) and has_bit(options[cell], other) {
        other < survey.homes.size and ending.bubble_of[cell] == survey.homes[other]
      }
    }
  } by {
    decided_once(options[cell], other, survey.position(ending.bubble_of[cell]))
  }

  prove every other in listed(outlook.certain) {
    other < survey.homes.size
      and share_a_wall(ending.puzzle, ending.bubble_of, home, survey.homes[other])
  }

  found = neighbors_in(ending, home).map(other => survey.position(other))
  prove every other in listed(outlook.certain) { found.has(other) } by {
    prove range_list(0, options.size)[survey.homes[other]] == survey.homes[other]
    prove survey.position(survey.homes[other]) == other
  }

  pigeonhole(listed(outlook.certain), other => other, found)
  ones_are_listed(outlook.certain)
}

// Each neighbor of the finished bubble has a cell beside it, which is now either decided or open.
proof fn has_the_most(
  survey: Survey,
  options: [Bubbles],
  bubble: Int,
  outlook: Outlook,
  ending: Board,
) {
  require survey.allows(options, ending), 0 <= bubble < survey.homes.size
  require survey.foresees(options, bubble, outlook, options.size)
  claim survey.count_in(ending, bubble) <= (outlook.decided | outlook.undecided).count_ones()
  claim survey.count_in(ending, bubble) <= outlook.decided.count_ones() + outlook.open_cells

  home = survey.homes[bubble]
  either = listed(outlook.decided | outlook.undecided)
  open = survey.open_cells(options, bubble, options.size)
  takers = listed(outlook.decided) + open.map(cell => survey.position(ending.bubble_of[cell]))
  prove every cell, other in ending.bubble_of {
    if other != home and survey.may_touch(options, bubble, cell) {
      either.has(survey.position(other)) and takers.has(survey.position(other))
    }
  } by {
    prove has_bit(options[cell], survey.position(other)) and survey.position(other) != bubble
    prove has_bit(outlook.decided | outlook.undecided, survey.position(other))
    prove if is_decided(options[cell]) {
      listed(outlook.decided).has(survey.position(other))
    } else {
      open.has(cell)
    }
  }

  prove every wall in ending.puzzle.walls {
    (if ending.bubble_of[wall.a] == home { survey.may_touch(options, bubble, wall.b) })
      and (if ending.bubble_of[wall.b] == home { survey.may_touch(options, bubble, wall.a) })
  }

  pigeonhole(neighbors_in(ending, home), other => survey.position(other), either)
  pigeonhole(neighbors_in(ending, home), other => survey.position(other), takers)
  ones_are_listed(outlook.decided | outlook.undecided)
  ones_are_listed(outlook.decided)
}
