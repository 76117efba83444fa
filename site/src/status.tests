import ./grids { played }

expect describe(played("1..1", popped: [(1, 2)])) == "2 cells still need a number."
expect describe(played("1.1")) == "1 cell still needs a number."
expect describe(played("111.")) == "The red 1 is crowded: it touches 2 different bubbles."
expect describe(played("121/232")) == "3 red bubbles are crowded: they touch too many others."

expect describe(played("21./...", popped: [(4, 5)], kept: [(1, 2), (1, 4), (2, 5)]))
  == "The red 1 is crowded: it touches 2 different bubbles."

expect describe(played("131"))
  == "Every cell is taken, but the 3 with unlit dots has too few neighbors."

expect describe(played("231"))
  == "Every cell is taken, but the 2 and 3 with unlit dots have too few neighbors."

expect describe(played("121")) == "All 3 bubbles have just the neighbors they wanted."

expect describe(played("1..", kept: [(1, 2)])) == "Kept walls shut 1 cell off from every number."

expect describe(played("1...", popped: [(2, 3)], kept: [(1, 2)]))
  == "Kept walls shut 2 cells off from every number."
