// Turns text into the path of a slightly unsteady pen.
import random { Rng }
import unicode

import ./alphabet { shape_of }

const slant = 0.38
const tremor = 0.9

data Point { x: F64, y: F64, is_sharp: Bool }

// The SVG path of the text, whose baseline starts at the origin. A seed always gives the same one.
pub fn handwrite(text: Str, seed: Int) -> Text {
  var rng = random.new(seed)
  var path = "", word = List<Point>(), left = 0.0
  for letter in text.chars {
    (width, shape) = shape_of(letter) else panic("the clerk can write whatever is in his books")
    is_joined = unicode.is_lower(letter)
    if not is_joined { path.add(curve_through(word.take())) }
    for number, stroke in shape.split('|').list() {
      points = place(stroke, left, edit rng)
      if is_joined and number == 0 { word.append(points) } else { path.add(curve_through(points)) }
    }

    left += width
  }

  path + curve_through(word)
}

pub fn width_of(text: Str) -> F64 {
  var width = 0.0
  for letter in text.chars { width += shape_of(letter)?.0 else 0.0 }

  width
}

fn place(stroke: Str, left: F64, edit rng: Rng) -> List<Point> {
  size = 0.94 + 0.12 * rng.float()
  var points = List<Point>()
  for written in stroke.words() {
    point = read_point(written) else panic("the alphabet's points are well formed")
    height = point.y * size + tremor * (rng.float() - 0.5)
    x = left + point.x + slant * height + tremor * (rng.float() - 0.5)
    points.push(Point { ..point, x, y: -height })
  }

  points
}

fn read_point(written: Str) -> Point? {
  (x, y) = (written.strip_suffix("!") else written).cut(',')
  Point { x: try x.to_float(), y: try (try y).to_float(), is_sharp: written.ends_with("!") }
}

// A Catmull-Rom spline, as Bézier curves.
fn curve_through(points: [Point]) -> Text {
  first = points.first() else return ""
  var path = "M{pair(first.x, first.y)}"
  for at in 1..points.size {
    (from, to) = (points[at - 1], points[at])
    (leaving, arriving) = (tangent(points, at - 1), tangent(points, at))
    path.add("C{pair(from.x + leaving.0, from.y + leaving.1)}")
    path.add(" {pair(to.x - arriving.0, to.y - arriving.1)} {pair(to.x, to.y)}")
  }

  path
}

fn tangent(points: [Point], at: Int) -> (F64, F64) {
  if points[at].is_sharp { return (0.0, 0.0) }
  (before, after) = (points[max(at - 1, 0)], points[min(at + 1, points.size - 1)])
  ((after.x - before.x) / 6.0, (after.y - before.y) / 6.0)
}

fn pair(x: F64, y: F64) -> Text { "{x.to_fixed(1)},{y.to_fixed(1)}" }
