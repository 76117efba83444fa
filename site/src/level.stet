// A puzzle together with the foam that it's played on.
import json { Json }
import ./foam { Foam }
import ./hues
import ./puzzle { Puzzle }

const radix = 36

// `seed` lays out the foam. `numbers` has a dot for each blank cell, and a digit for each of the
// others, where the letters go on from 9.
pub data Recipe { seed: Int, numbers: Text }
Recipe is Json

pub data Level { foam: Foam, puzzle: Puzzle, hues: Map<Int, F64> }

pub fn Recipe.new(seed: Int, numbers: Str) -> Recipe { Recipe { seed, numbers } }

pub fn Recipe.for_puzzle(seed: Int, puzzle: Puzzle) -> Recipe {
  Recipe(seed, puzzle.numbers.map(number => number?.to_radix(radix) else ".").join(""))
}

pub fn Level.new(recipe: Recipe) -> Level {
  numbers = recipe.numbers.bytes.map(byte => byte.to_digit(radix).map(digit => Int(digit)))
  foam = Foam(numbers.size, recipe.seed)
  puzzle = Puzzle { numbers, walls: foam.walls }
  Level { foam, puzzle, hues: hues.choose(foam, puzzle) }
}

// Stands in while a foam is being made. It has no walls, so it can't take a move.
pub fn Level.empty() -> Level {
  Level { foam: Foam.empty(), puzzle: Puzzle { numbers: [], walls: [] }, hues: Map() }
}

// The length that numbers and lines are sized by. It's a cell's width, unless the cells are huge.
pub fn Level.grain(self) -> F64 { min(@foam.cell_width, 0.45) }

test "a recipe reads back as it was written" {
  recipe = Recipe(5, "3..b.1.")
  puzzle = Level(recipe).puzzle
  expect puzzle.numbers[3] == 11 and Recipe.for_puzzle(5, puzzle) == recipe
}
