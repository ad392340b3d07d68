// Figures are lists of convex shapes, so that they can bow at any angle and keep crisp edges.
import math { pi, tau }
import ./picture { Color, Picture, pixel }

pub type Point = (F64, F64)
pub data Shape { corners: List<Point>, color: Color, has_outline: Bool = false }

// The corners have to make a convex shape.
pub fn polygon(corners: [Point], color: Color) -> Shape { Shape { corners, color } }

pub fn block(x: F64, y: F64, across: F64, down: F64, color: Color) -> Shape {
  polygon([(x, y), (x + across, y), (x + across, y + down), (x, y + down)], color)
}

pub fn oval(x: F64, y: F64, radius_x: F64, radius_y: F64, color: Color) -> Shape {
  polygon(arc((x, y), radius_x, radius_y, 0.0, tau), color)
}

// The top half of an oval, or the bottom half if `rise` is negative.
pub fn dome(x: F64, y: F64, radius: F64, rise: F64, color: Color) -> Shape {
  polygon(arc((x, y), radius, rise, pi, pi), color)
}

// A thick line with round ends.
pub fn rod(from: Point, to: Point, radius: F64, color: Color) -> Shape {
  side = (to.1 - from.1).atan2(to.0 - from.0) + pi / 2.0
  polygon(arc(from, radius, radius, side, pi) + arc(to, radius, radius, side + pi, pi), color)
}

pub fn Shape.inked(take self) -> Shape { Shape { ..self, has_outline: true } }

fn arc(center: Point, radius_x: F64, radius_y: F64, start: F64, sweep: F64) -> List<Point> {
  sides = 2 * pixel(sweep / tau * min(6.0 + radius_x, 16.0))
  List.filled_by(sides + 1, i => {
    angle = start + sweep * F64(i) / F64(sides)
    (center.0 + radius_x * angle.cos(), center.1 + radius_y * angle.sin())
  })
}

// Where a figure is. Figures are designed facing right, a `facing` of -1 mirrors one, and `lean`
// tips it forward by that many radians.
pub data Pose { x: F64 = 0.0, y: F64 = 0.0, lean: F64 = 0.0, facing: F64 = 1.0 }

// Where a point of the figure is in the picture.
pub fn Pose.place(self, point: Point) -> Point {
  (sin, cos) = (@lean.sin(), @lean.cos())
  (@x + @facing * (point.0 * cos - point.1 * sin), @y + point.0 * sin + point.1 * cos)
}

// The pose of a part that's hinged at this point. It's on a whole pixel, so that faces don't
// shimmer.
pub fn Pose.joint(self, point: Point, lean: F64 = 0.0) -> Pose {
  (x, y) = @place(point)
  Pose { x: x.round(), y: y.round(), lean: @lean + lean, facing: @facing }
}

pub fn draw(edit picture: Picture, shapes: [Shape], pose: Pose = Pose {}) {
  for shape in shapes {
    rows = rows_of(shape.corners.map(corner => pose.place(corner)))
    if shape.has_outline {
      for row in rows {
        picture.box(row.x - 1, row.y, row.width + 2, 1, :ink)
        picture.box(row.x, row.y - 1, row.width, 3, :ink)
      }
    }

    for row in rows { picture.box(row.x, row.y, row.width, 1, shape.color) }
  }
}

data Row { x: Int, y: Int, width: Int }

// The pixels whose centers are inside the corners.
fn rows_of(corners: [Point]) -> List<Row> {
  var top = F64.infinity(), bottom = -F64.infinity()
  for (_, y) in corners {
    top = min(top, y)
    bottom = max(bottom, y)
  }

  var rows = List<Row>()
  for y in pixel(top)..pixel(bottom) {
    row = row_at(corners, y)
    if row.width > 0 { rows.push(row) }
  }

  rows
}

fn row_at(corners: [Point], y: Int) -> Row {
  middle = F64(y) + 0.5
  var left = F64.infinity(), right = -F64.infinity()
  for i, from in corners {
    to = corners[(i + 1) % corners.size]
    if (from.1 < middle) == (to.1 < middle) { continue }
    x = from.0 + (to.0 - from.0) * (middle - from.1) / (to.1 - from.1)
    left = min(left, x)
    right = max(right, x)
  }

  Row { x: pixel(left), y, width: pixel(right) - pixel(left) }
}
