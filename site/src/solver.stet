// Solves a puzzle as a person would, by finding one cell after another that only one bubble can
// take. It never guesses, and remembers nothing between steps but the cells that it has placed.
import ./prospects { Bubbles, Flaw, Survey, is_decided, only }
import ./puzzle { Puzzle }

// `cell` has to join `bubble`, which is beside it. Any other that can reach it would crowd one of
// the bubbles in `crowded`, or leave one of those in `short` with too few neighbors.
pub data Step { cell: Int, bubble: Int, crowded: List<Int>, short: List<Int> }

// The bubble of each cell, if steps like that place them all. There's then no other solution.
pub fn solve(puzzle: Puzzle) -> List<Int>? {
  survey = Survey(puzzle)
  var options = options_given(survey, puzzle.cells())
  var is_advancing = true
  while is_advancing {
    is_advancing = false
    for cell in 0..options.size {
      bubble = forced_bubble(survey, options, cell) else continue
      options[cell] = only(bubble)
      options = survey.within_reach(options)
      is_advancing = true
    }
  }

  if not options.all(is_decided) or survey.flaw_in(options) is not none { return none }
  options.map(bubbles => survey.homes[bubbles.trailing_zeros()])
}

// The steps that could be taken now. `bubble_of` is as on a Board that has no mistakes.
pub fn steps(puzzle: Puzzle, bubble_of: [Int]) -> List<Step> {
  survey = Survey(puzzle)
  options = options_given(survey, bubble_of)
  loose = puzzle.cells().filter(cell => not puzzle.is_numbered(bubble_of[cell]))
  found = loose.filter_map(cell => step_at(survey, options, cell))
  found.filter(step => survey.beside[step.cell].any(other => bubble_of[other] == step.bubble))
}

fn step_at(survey: Survey, options: [Bubbles], cell: Int) -> Step? {
  rivals = members(options[cell])
  bubble = if rivals is [unrivaled] { unrivaled } else { try forced_bubble(survey, options, cell) }
  var step = Step { cell, bubble: survey.homes[bubble], crowded: [], short: [] }
  flaws = rivals.filter_map(rival => flaw_if_given(survey, options, cell, rival))
  for i, home in survey.homes {
    if flaws.has(:crowded(i)) { step.crowded.push(home) }
    if flaws.has(:short(i)) { step.short.push(home) }
  }

  step
}

fn options_given(survey: Survey, bubble_of: [Int]) -> List<Bubbles> {
  survey.within_reach(bubble_of.map(name => survey.homes.find(name).map(only) else u64.max_value()))
}

fn forced_bubble(survey: Survey, options: [Bubbles], cell: Int) -> Int? {
  if is_decided(options[cell]) { return none }
  var survivor: Int? = none
  for bubble in members(options[cell]) {
    if flaw_if_given(survey, options, cell, bubble) is not none { continue }
    is_beside = survey.beside[cell].any(other => options[other] == only(bubble))
    if survivor is not none or not is_beside { return none }
    survivor = bubble
  }

  survivor
}

fn flaw_if_given(survey: Survey, options: [Bubbles], cell: Int, bubble: Int) -> Flaw? {
  var supposed: List<Bubbles> = copy options
  supposed[cell] = only(bubble)
  survey.flaw_in(supposed)
}

fn members(bubbles: Bubbles) -> List<Int> {
  List
    .filled_by(bubbles.bit_width(), bubble => bubble)
    .filter(bubble => (bubbles & only(bubble)) != 0)
}
