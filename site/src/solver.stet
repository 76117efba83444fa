// Solves a puzzle as a person would, by finding one cell after another that only one bubble can
// take. It never guesses, and remembers nothing between steps but the cells that it has placed.
import ./board { Board }
import ./neighbors { is_solved, neighbor_count }
import ./prospects { Bubbles, Flaw, Survey, is_decided, is_ending, only }
import ./puzzle { Puzzle }

// `cell` has to join `bubble`, which is beside it. Any other that can reach it would crowd one of
// the bubbles in `crowded`, or leave one of those in `short` with too few neighbors.
pub data Step { cell: Int, bubble: Int, crowded: List<Int>, short: List<Int> }

// Whether this ending either takes the step, or comes to one of the harms that the step names.
pub spec fn Step.is_true_of(self, ending: Board) -> Bool {
  ending.bubble_of.get(@cell) == @bubble
    or (any home in @crowded { surplus(ending, home) > 0 })
    or (any home in @short { surplus(ending, home) < 0 })
}

// How many more neighbors than its number a bubble has.
pub spec fn surplus(board: Board, home: Int) -> Int {
  if board.puzzle.numbers.get(home) is some(some(number)) {
    neighbor_count(board.puzzle, board.bubble_of, home) - number
  } else {
    0
  }
}

pub spec fn is_answer(puzzle: Puzzle, board: Board) -> Bool {
  is_ending(puzzle, board) and every home in 0..puzzle.numbers.size { surplus(board, home) == 0 }
}

// The answers that the solver speaks of are just the boards that the game calls solved.
pub proof fn answers_are_solved(board: Board) {
  claim is_answer(board.puzzle, board) == is_solved(board)
}

// Whether this is an ending in which the numbered bubbles keep the cells that they have.
pub spec fn follows_from(puzzle: Puzzle, bubble_of: [Int], ending: Board) -> Bool {
  is_ending(puzzle, ending)
    and bubble_of.size == puzzle.numbers.size
    and every cell, bubble in bubble_of {
      if puzzle.numbers.get(bubble) is some(some(_)) { ending.bubble_of[cell] == bubble }
    }
}

// The bubble of each cell, if steps like that place them all. There's then no other solution.
pub fn solve(puzzle: Puzzle) -> List<Int>? {
  claim every answer: Board {
    if result is some(solution) and is_answer(puzzle, answer) { answer.bubble_of == solution }
  }

  survey = Survey(puzzle)
  var options = options_given(survey, puzzle.cells())
  var is_advancing = true
  while is_advancing {
    invariant allows_every_answer(survey, options)

    is_advancing = false
    for cell in 0..options.size {
      invariant allows_every_answer(survey, options)

      bubble = forced_bubble(survey, options, cell) else continue
      options[cell] = only(bubble)
      prove allows_every_answer(survey, options)
      options = survey.within_reach(options)
      is_advancing = true
    }
  }

  if not options.all(is_decided) or survey.flaw_in(options) is not none { return none }
  prove every answer: Board {
    every cell in 0..options.size {
      if is_answer(puzzle, answer) {
        survey.position(answer.bubble_of[cell]) == options[cell].trailing_zeros()
      }
    }
  } by {
    prospects.decided_once(
      options[cell],
      survey.position(answer.bubble_of[cell]),
      options[cell].trailing_zeros(),
    )
  }

  options.map(bubbles => survey.homes[bubbles.trailing_zeros()])
}

spec fn allows_every_answer(survey: Survey, options: [Bubbles]) -> Bool {
  every answer: Board {
    if is_answer(survey.puzzle, answer) { survey.allows(options, answer) }
  }
}

// The steps that could be taken now. `bubble_of` is as on a Board that has no mistakes.
pub fn steps(puzzle: Puzzle, bubble_of: [Int]) -> List<Step> {
  claim every ending: Board {
    if follows_from(puzzle, bubble_of, ending) {
      every step in result { step.is_true_of(ending) }
    }
  }

  survey = Survey(puzzle)
  options = options_given(survey, bubble_of)
  loose = puzzle.cells().filter(cell => not puzzle.is_numbered(bubble_of[cell]))
  found = loose.filter_map(cell => step_at(survey, options, cell))
  found.filter(step => survey.beside[step.cell].any(other => bubble_of[other] == step.bubble))
}

fn step_at(survey: Survey, options: [Bubbles], cell: Int) -> Step? {
  claim every ending: Board {
    if result is some(step) and survey.allows(options, ending) { step.is_true_of(ending) }
  }

  rivals = members(options[cell])
  bubble = if rivals is [unrivaled] { unrivaled } else { try forced_bubble(survey, options, cell) }
  var step = Step { cell, bubble: survey.homes[bubble], crowded: [], short: [] }
  flaws = rivals.filter_map(rival => flaw_if_given(survey, options, cell, rival))
  for i, home in survey.homes {
    invariant every done in 0..i {
      (if flaws.has(:crowded(done)) { step.crowded.has(survey.homes[done]) })
        and (if flaws.has(:short(done)) { step.short.has(survey.homes[done]) })
    }

    if flaws.has(:crowded(i)) { step.crowded.push(home) }
    if flaws.has(:short(i)) { step.short.push(home) }
  }

  prove every ending: Board {
    if survey.allows(options, ending) { step.is_true_of(ending) }
  } by {
    taker = survey.position(ending.bubble_of[cell])
    prove rivals.has(taker)
    if taker != bubble {
      prove flaw_if_given(survey, options, cell, taker) is some(flaw)
        and flaws.has(flaw)
        and survey.is_true_of(flaw, ending)
    }
  }

  step
}

fn options_given(survey: Survey, bubble_of: [Int]) -> List<Bubbles> {
  claim every ending: Board {
    if follows_from(survey.puzzle, bubble_of, ending) { survey.allows(result, ending) }
  }

  options = bubble_of.map(name => survey.homes.find(name).map(only) else u64.max_value())
  prove every ending: Board {
    if follows_from(survey.puzzle, bubble_of, ending) { survey.allows(options, ending) }
  }

  survey.within_reach(options)
}

fn forced_bubble(survey: Survey, options: [Bubbles], cell: Int) -> Int? {
  claim every rival in 0..64 {
    if result is some(bubble) and rival != bubble and has_bit(options[cell], rival) {
      flaw_if_given(survey, options, cell, rival) is not none
    }
  }

  claim every answer: Board {
    if result is some(bubble)
        and is_answer(survey.puzzle, answer)
        and survey.allows(options, answer) {
      survey.position(answer.bubble_of[cell]) == bubble
    }
  }

  if is_decided(options[cell]) { return none }
  var survivor: Int? = none
  rivals = members(options[cell])
  for i, bubble in rivals {
    invariant every done in 0..i {
      survivor == rivals[done] or flaw_if_given(survey, options, cell, rivals[done]) is not none
    }

    if flaw_if_given(survey, options, cell, bubble) is not none { continue }
    is_beside = survey.beside[cell].any(other => options[other] == only(bubble))
    if survivor is not none or not is_beside { return none }
    survivor = bubble
  }

  survivor
}

fn flaw_if_given(survey: Survey, options: [Bubbles], cell: Int, bubble: Int) -> Flaw? {
  claim every ending: Board {
    if result is some(flaw)
        and survey.allows(options, ending)
        and survey.position(ending.bubble_of[cell]) == bubble {
      survey.is_true_of(flaw, ending)
    }
  }

  var supposed: List<Bubbles> = copy options
  supposed[cell] = only(bubble)
  survey.flaw_in(supposed)
}

fn members(bubbles: Bubbles) -> List<Int> {
  claim every bubble in 0..64 {
    if has_bit(bubbles, bubble) { result.has(bubble) }
  }

  List
    .filled_by(bubbles.bit_width(), bubble => bubble)
    .filter(bubble => (bubbles & only(bubble)) != 0)
}
