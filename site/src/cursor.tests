import ./samples { level_at, level_count }

test "the arrow keys reach every wall of every foam" {
  foam = level_at(each(1..=level_count)).foam
  var seen = Set<Int>()
  var waiting: List<Int?> = [none]
  while waiting.pop() is some(from) {
    for wall in Heading.all.filter_map(heading => next_wall(foam, from, heading)) {
      if not seen.has(wall) { waiting.push(wall) }
      seen.add(wall)
    }
  }

  expect seen.size == foam.walls.size
}
