// Draws a finished foam, whose colors drift as they do on real soap.
import browser
import ./film { Film }
import ./level { Level }
import ./paint { Pen }
import ./soap { Soap }

pub const settling_seconds = 4.0

pub fn draw(pen: Pen, level: Level, film: Film, seconds: F64) {
  // All that's written on a finished foam is a bubble's own number, where its label has drifted to.
  claim before paint.write(_, text, center, _, _) {
    any skin in film.skins {
      level.puzzle.numbers.get(skin.bubble) is some(some(number))
        and text == "{number}"
        and identical(center, skin.label)
    }
  }

  // And no numbered bubble is left out.
  claim every skin in film.skins {
    if level.puzzle.numbers.get(skin.bubble) is some(some(number)) {
      paint.write(_, "{number}", skin.label) called
    }
  }

  draw_bubbles(pen, level, film, seconds)
  for skin in film.skins {
    number = level.puzzle.numbers[skin.bubble] else continue
    soap.draw_number(pen, skin.label, number, level.grain())
  }
}

pub fn draw_bubbles(pen: Pen, level: Level, film: Film, seconds: F64) {
  soaps = soaps_at(level, film, seconds)
  for skin in film.skins {
    soap.draw_bubble(pen, film.outlines(skin), soaps[skin.bubble], level.grain())
  }
}

// How each bubble looks, this long into the finale.
pub fn soaps_at(level: Level, film: Film, seconds: F64) -> Map<Int, Soap> {
  // The colors start as they were in play, and come alive over the first two seconds.
  liveliness = min(seconds / 2.0, 1.0)
  var soaps = Map<Int, Soap>()
  for i, skin in film.skins {
    phase = F64(i) * 2.4
    drifting_hue = 255.0 + 85.0 * (phase + seconds * 0.4).sin()
    soaps[skin.bubble] = Soap {
      hue: level.hues[skin.bubble] * (1.0 - liveliness) + drifting_hue * liveliness,
      fullness: liveliness,
      sheen: 18.0 + 52.0 * liveliness,
      angle: 0.9 + seconds * 0.5 * phase.cos(),
    }
  }

  soaps
}
