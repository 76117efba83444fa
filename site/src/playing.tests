// Steps for page tests, which speak of cells and walls where a tab needs pixels.
import json
import test_tabs { BrowserTab, TestColor, css, open_blank_tab, open_tab, wait }
import ./board { Board, Mark }
import ./catalog { FoamNumber }
import ./cursor { Heading }
import ./fresh { Name }
import ./fresh_progress { FreshProgress }
import ./grids { wall_between }
import ./level { Level }
import ./point { Point }
import ./progress { Progress }
import ./samples
import ./solver

// A picture shows the foam's square, from -1 to 1, and a thin margin round it. This is
// `paint.half_view`, written again so that the tests would notice a change to that.
const half_view = 1.04

pub const blowing = "Blowing a fresh foam…"

pub data Player { tab: BrowserTab, level: Level }

// Most tests play foam 1. It's a 3 (cell 4) in a ring of 1s (cells 0, 1 and 3) and blanks, in
// the order 0, 6, 1, 2, 3, 5.
pub fn play(number: FoamNumber) -> Player {
  tab = open_tab("/?foam={number}")
  tab.set_frame_rate(5)
  Player { tab, level: catalog.load(number) }
}

// Opens one of the fresh foams in samples.tests, and waits until it's ready.
pub fn play_fresh(slug: Str, browser: Str = "tab") -> Player {
  tab = open_tab("/?fresh={slug}", browser: browser)
  tab.set_frame_rate(5)
  wait(1s)
  Player { tab, level: samples.fresh_level(slug) }
}

// Opens a foam in a browser that has saved these marks for it, as the first release wrote them.
pub fn return_to(foam: Int, marks: [Text]) -> BrowserTab {
  quoted = marks.map(mark => "\"{mark}\"").join(",")
  tab = open_blank_tab()
  tab.store(:local, "progress", `{"marks":[[` + "{foam},[{quoted}]" + `]],"solved":[2,3]}`)
  tab.visit("/?foam={foam}")
  tab
}

// How far a place is from the top left corner of a canvas that's this wide, in CSS pixels.
pub fn pixel_at(place: Point, width: F64) -> Point {
  half = width / 2.0
  place.times(half / half_view).plus(Point { x: half, y: half })
}

pub fn Player.width(self, canvas: Str = "#foam") -> F64 { @tab.bounding_box(css(canvas)).width }

pub fn Player.pixel(self, place: Point) -> Point { pixel_at(place, @width()) }

pub fn Player.cell(self, cell: Int) -> Point { @level.foam.center(cell) }

pub fn Player.wall(self, a: Int, b: Int) -> Point {
  @level.foam.middle(wall_between(@level.puzzle, a, b))
}

pub fn Player.point_at(self, place: Point) {
  pixel = @pixel(place)
  @tab.point_at(css("#foam"), pixel.x, pixel.y)
}

pub fn Player.click(self, place: Point) {
  @point_at(place)
  @tab.pointer_down()
  @tab.pointer_up()
}

// Drags through these cells, and doesn't let go.
pub fn Player.hold(self, cells: [Int]) {
  @point_at(@cell(cells[0]))
  @tab.pointer_down()
  for i in 1..cells.size {
    @point_at(@wall(cells[i - 1], cells[i]))
    @point_at(@cell(cells[i]))
  }
}

pub fn Player.drag(self, cells: [Int]) {
  @hold(cells)
  @tab.pointer_up()
}

pub fn Player.finger_down(self, place: Point, finger: Int = 1) {
  pixel = @pixel(place)
  @tab.finger_down(css("#foam"), pixel.x, pixel.y, finger: finger)
}

pub fn Player.finger_move(self, place: Point, finger: Int = 1) {
  pixel = @pixel(place)
  @tab.finger_move(css("#foam"), pixel.x, pixel.y, finger: finger)
}

// Takes the cursor to the wall between two cells by the arrow keys. It mustn't be on a wall yet.
pub fn Player.arrow_to(self, a: Int, b: Int) {
  goal = wall_between(@level.puzzle, a, b)
  var routes = Deque<(Int?, List<Heading>)>()
  routes.push_back((none, []))
  var seen = Set<Int?>()
  while routes.pop_front() is some((wall, headings)) {
    if wall == goal {
      for heading in headings { @tab.press(heading.name) }
      return
    }

    for heading in Heading.all {
      next = cursor.next_wall(@level.foam, wall, heading)
      if not seen.has(next) { routes.push_back((next, headings + [heading])) }
      seen.add(next)
    }
  }

  panic("the arrow keys reach every wall")
}

// Presses, moves by this many pixels with `place` halfway along, and lets go.
pub fn Player.swipe(self, place: Point, pixels: Point) {
  from = @pixel(place).minus(pixels.times(0.5))
  @tab.point_at(css("#foam"), from.x, from.y)
  @tab.pointer_down()
  @tab.point_at(css("#foam"), from.x + pixels.x, from.y + pixels.y)
  @tab.pointer_up()
}

pub fn Player.status(self) -> Text { @tab.texts(css("#status"))[0] }

pub fn Player.heading(self) -> Text { @tab.texts(css(".place"))[0] }

pub fn Player.name_in_address(self) -> Name? {
  Name.from_slug(try @tab.address().strip_prefix("/?fresh="))
}

// How many walls have this mark in what the browser has saved.
pub fn Player.saved_marks(self, mark: Mark) -> Int {
  progress = json.decode<Progress>(@tab.stored(:local, "progress") else return 0)
  progress.marks.values().sum(marks => marks.count(it => it == mark))
}

pub fn Player.saved_board(self, number: FoamNumber) -> Board {
  saved = @tab.stored(:local, "progress") else panic("a move has been made")
  json.decode<Progress>(saved).board_for(number, @level.puzzle)
}

pub fn Player.saved_fresh(self) -> FreshProgress {
  json.decode<FreshProgress>(@tab.stored(:local, "fresh-progress") else return FreshProgress {})
}

// Saves this board for the foam, as another tab would.
pub fn Player.save(self, number: FoamNumber, board: Board) {
  var progress = Progress {}
  progress.note(number, board)
  @tab.store(:local, "progress", json.encode(progress))
}

// A canvas's colors at these places. No time passes, so two canvases can be read at one moment.
pub fn Player.colors(self, places: [Point], canvas: Str = "#foam") -> List<TestColor> {
  width = @width(canvas: canvas)
  places.map(place => {
    pixel = pixel_at(place, width)
    @tab.color_at(css(canvas), pixel.x, pixel.y)
  })
}

// The color at a place, once any animation has died down.
pub fn Player.color(self, place: Point, canvas: Str = "#foam") -> TestColor {
  wait(1s)
  @colors([place], canvas: canvas)[0]
}

// The numbered cells that are red, between the number and its ring of dots.
pub fn Player.red_cells(self) -> List<Int> {
  @level.puzzle.numbered_cells().filter(cell => {
    soap = @color(@cell(cell).plus(Point { x: @level.foam.cell_width * 0.17 }))
    is_red = soap.r > 2 * soap.g

    // No bubble is a purple that could be taken for red.
    if is_red { expect soap.r > 2 * soap.b }
    is_red
  })
}

// Pops the walls for the solver's first `count` steps, or for all of them.
pub fn Player.solve(self, count: Int = 100) {
  var owner = @level.puzzle.cells()
  for _ in 0..count {
    step = solver.steps(@level.puzzle, owner).first() else return
    beside = @level.puzzle.walls.filter_map(wall => wall.across_from(step.cell))
    from = beside.first_where(cell => owner[cell] == step.bubble) else panic("it's beside the cell")
    @click(@wall(from, step.cell))
    owner[step.cell] = step.bubble
  }
}

// Asks for a hint and takes it, once for each cell that still needs a number.
pub fn Player.solve_by_hints(self) {
  loose = @status().cut(' ').0.to_int() else panic("the status counts the loose cells")
  for _ in 0..2 * loose { @tab.press("h") }
  expect @status().ends_with("have just the neighbors they wanted.")
}
