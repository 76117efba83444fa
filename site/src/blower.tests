import ./exhaustive { is_solution }
import ./fresh { FoamSize, FreshNumber }
import ./grids
import ./puzzle { Wall }
import ./samples { fingerprint, fresh_samples }

test "each name still gives the foam that it was released as" {
  set_time_limit(120s)
  (slug, recipe) = each(fresh_samples)
  expect make(Name.from_slug(slug) else panic("that's a name")) == recipe
}

// If a fingerprint differs, put the code back as it was, and don't change the pinned one.
test "the first names of each size give sound foams, which are all different and never change" {
  set_time_limit(180s)
  (size, cells, most_numbers, count, pinned) = each(
    (FoamSize.suds, 15, 6, 12, "3c6efd45"),
    (FoamSize.lather, 24, 10, 12, "9001fbca"),
    (FoamSize.froth, 36, 15, 4, "3a813ab3"),
    (FoamSize.spindrift, 52, 24, 4, "90455295"),
  )
  puzzles = List.filled_by(count, i => Level(make(Name { size, number: 101 + i })).puzzle)
  for puzzle in puzzles {
    expect puzzle.cell_count() == cells and puzzle.numbered_cells().size <= most_numbers
    expect solver.solve(puzzle) is some(solution) and is_solution(puzzle, solution)
  }

  expect Set.of(puzzles.map(puzzle => fingerprint([puzzle]))).size == count
  expect fingerprint(puzzles) == pinned
}

// Froth 5 has a 10, and Spindrifts 999999, 1 and 2 have an 11, a 14 and a 13. Spindrift 3 has a 9.
test "the search for single digits stops at the first such name that isn't avoided" {
  set_time_limit(120s)
  (size, start, avoided, found) = each<(FoamSize, FreshNumber, List<FreshNumber>, FreshNumber)>(
    (FoamSize.suds, 7, [], 7),
    (FoamSize.suds, 999999, [999999, 1, 3], 2),
    (FoamSize.froth, 5, [], 6),
    (FoamSize.spindrift, 999999, [], 3),
  )
  names = avoided.map(number => Name { size, number })
  name = Name { size, number: found }
  expect make_single_digit(Name { size, number: start }, names) == (name, make(name))
}

test "a layout with a cell that's too thin to tap is passed over" {
  set_time_limit(120s)
  thin = Foam(52, 1000410)
  expect thin.cells.size == 52 and not is_clear(thin)
  expect List.filled_by(52, cell => thin.wall_near(thin.center(cell))).any(wall => wall is not none)
  expect make(Name { size: :spindrift, number: 410 }).seed == 2000410
}

test "a layout isn't clear if a wall is missing, doubled or at a point, or two cells all but touch" {
  good = Foam(30, 1)
  expect is_clear(good)
  var bad = copy good
  cells = List.filled_by(30, cell => cell)
  match each("missing", "doubled", "at a point", "all but touching", "flat") {
    "missing" => _ = bad.walls.pop()
    "doubled" => bad.walls.push(good.walls[0])
    "at a point" => for a in cells {
      b = cells.first_where(it => good.cells[a].count(corner => good.cells[it].has(corner)) == 1)
      bad.walls.push(Wall { a, b: b else continue })
    }
    "all but touching" => {
      (from, to) = good.ends(0)
      bad.corners[good.edges[0].from] = to.toward(from, 0.1)
    }
    else => bad.cells[0].truncate(2)
  }

  expect not is_clear(bad)
}

expect needs_no_guess(grids.grid("11."))
expect not needs_no_guess(grids.grid("1.1")) and not needs_no_guess(grids.grid("21."))
