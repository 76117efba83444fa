// The side view, which draws each settled contact as one line.
import browser
import math { tau }
import ./aim
import ./board { Board }
import ./bubble_colors
import ./game
import ./network { Line, Network, Node }
import ./opening
import ./paint { Pen, tint }
import ./soap { Soap }
import ./surface { surface }

pub view NetworkView() {
  live canvas = surface()
  live network = Network(opening.level.foam, game.shown)
  live numbers = opening.level.puzzle.numbers

  // Each contact is counted by the numbers at both of its ends.
  live needed = @numbers.sum(number => number else 0) / 2
  live made = @network.lines.count(line => @numbers[line.to] is not none)
  live to_blanks = @network.lines.size - @made

  task draw {
    restart on @network, aim.spotlit, bubble_colors.in_finale, @canvas.redraws

    await next_draw()
    pen = @canvas.wipe() else return
    soaps = Map.of(@network.nodes, node => (node.bubble, bubble_colors.soap_showing(node.bubble)))
    draw_network(pen, soaps, game.shown, @network, aim.spotlit)
  }

  <section class="network panel" aria-label="Contacts">
    <header>
      <h2>"Contacts"</h2>
      <p id="contacts">
        if not opening.is_blowing {
          "{@made} settled"
          if @to_blanks > 0 { " + {@to_blanks} to a ?" }
          " · {@needed} in the answer"
        }
      </p>
    </header>
    <canvas
      id="network"
      role="img"
      aria-label="The network of settled contacts"
      on.mount={@canvas.attach(element)}
    ></canvas>
    <ul class="sr-only">
      for node in @network.nodes {
        if @numbers[node.bubble] is some(number) { <li>"A {number} has {node.sure_count}"</li> }
      }
    </ul>
  </section>
}

fn draw_network(pen: Pen, soaps: Map<Int, Soap>, board: Board, network: Network, spotlit: [Int]) {
  // Every numbered node shows its number, whichever are picked out.
  claim every node in network.nodes {
    if board.puzzle.numbers.get(node.bubble) is some(some(number)) {
      paint.write(_, "{number}", node.place) called
    }
  }

  for line in network.lines {
    is_lit = spotlit.is_empty() or spotlit.has(line.from) or spotlit.has(line.to)
    pen.global_alpha = if is_lit { 1.0 } else { 0.25 }
    draw_line(pen, soaps, network, line)
  }

  pen.global_alpha = 1
  for bubble in Set.of(spotlit) {
    paint.circle(pen, network.place_of(bubble), network.node_radius * 1.55)
    paint.fill(pen, "rgb(255 255 255 / 0.22)")
  }

  for node in network.nodes {
    draw_node(pen, soaps[node.bubble], board, node, network.node_radius)
  }
}

fn draw_line(pen: Pen, soaps: Map<Int, Soap>, network: Network, line: Line) {
  (from, to) = (network.place_of(line.from), network.place_of(line.to))
  blend = pen.create_linear_gradient(from.x, from.y, to.x, to.y)
  for stop, bubble in [line.from, line.to] {
    soap = soaps[bubble]
    blend.add_color_stop(stop, tint(0.75, soap.chroma, soap.hue))
  }

  pen.begin_path()
  pen.move_to(from.x, from.y)
  for curve in network.curves(line) {
    pen.quadratic_curve_to(curve.via.x, curve.via.y, curve.to.x, curve.to.y)
  }

  pen.stroke_style = blend
  pen.line_width = network.node_radius * 0.16
  pen.stroke()
}

// A node's rim fills as its neighbors are settled, and it turns solid when it has them all.
fn draw_node(pen: Pen, soap: Soap, board: Board, node: Node, radius: F64) {
  // A node shows its bubble's own number, and never its count.
  claim before paint.write(_, text, center, _, _) {
    identical(center, node.place)
      and if board.puzzle.numbers.get(node.bubble) is some(some(wanted)) {
        text == "{wanted}"
      } else {
        text == "?"
      }
  }

  bright = tint(0.8, soap.chroma, soap.hue)
  number = board.puzzle.numbers[node.bubble]
  share = number.map(wanted => F64(node.sure_count) / F64(wanted)) else 0.0

  paint.circle(pen, node.place, radius)
  paint.fill(pen, if share >= 1.0 { bright } else { tint(0.3, soap.chroma * 0.4, soap.hue) })
  paint.stroke(pen, tint(0.45, soap.chroma * 0.5, soap.hue), radius * 0.18)
  if share > 0.0 {
    pen.begin_path()
    pen.arc(node.place.x, node.place.y, radius, -0.25 * tau, (share - 0.25) * tau)
    paint.stroke(pen, bright, radius * 0.2)
  }

  label = number.map(wanted => "{wanted}") else "?"
  paint.write(pen, label, node.place, radius * 1.15, if share >= 1.0 { "#0a1022" } else { "white" })
}
