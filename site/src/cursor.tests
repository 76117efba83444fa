import ./catalog { foam_count, load }

test "the arrow keys reach every wall of every foam" {
  foam = load(each(1..=foam_count)).foam
  var seen = Set<Int>()
  var waiting: List<Int?> = [none]
  while waiting.pop() is some(from) {
    for wall in Heading.all.filter_map(heading => next_wall(foam, from, heading)) {
      if not seen.has(wall) { waiting.push(wall) }
      seen.add(wall)
    }
  }

  expect seen.size == foam.walls.size
}
