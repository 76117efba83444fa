import ./catalog { foam_count, load }
import ./grids { solved }

test "in a solved foam's network, each number has that many lines, and none runs under a node" {
  level = load(each(1..=foam_count))
  network = Network(level.foam, solved(level.puzzle))
  for node in network.nodes {
    lines = network.links.count(link => link.from == node.bubble or link.to == node.bubble)
    expect level.puzzle.numbers[node.bubble] == lines
  }

  for link in network.links { expect network.clearance(link) > network.node_radius }
}
