import ./grids { scribbled, solved }
import ./level { Level }
import ./samples { level_at, level_count }

test "in a solved foam's network, each number has that many lines, and none runs under a node" {
  level = level_at(each(1..=level_count))
  network = Network(level.foam, solved(level.puzzle))
  for node in network.nodes {
    lines = network.links.count(link => link.from == node.bubble or link.to == node.bubble)
    expect level.puzzle.numbers[node.bubble] == lines
  }

  for link in network.links { expect network.clearance(link) > network.node_radius }
}

test "midway, each settled contact has one line, and a blank node is there only to end one" {
  number = each(1..=level_count)
  Level { foam, puzzle, .. } = level_at(number)
  board = scribbled(puzzle, 2 * puzzle.walls.size, number)
  network = Network(foam, board)
  for bubble in puzzle.numbered_cells() {
    ends = network.links.filter_map(link => if link.from == bubble {
      some(link.to)
    } else if link.to == bubble {
      some(link.from)
    } else {
      none
    })

    expect ends.sorted() == neighbors.settled(board, bubble).sorted()
  }

  expected = puzzle.cells()
    .filter(cell => puzzle.is_numbered(cell) or network.links.any(link => link.to == cell))
  expect network.nodes.map(node => node.bubble).sorted() == expected
  for node in network.nodes {
    expect foam.cell_at(node.place) is some(cell) and board.bubble_of[cell] == node.bubble
  }
}
