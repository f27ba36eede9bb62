// Flat sheets that are turned any way, and cut into faces as exporters do. Which way one faces is
// known without looking at its faces, so tests can check that the cut and the rounding don't
// matter.
import random { Rng }
import vectors { vec3 }
import ./draw
import ./triangle { Vector }

// A square whose sides are `along` and `across`. Its front faces `up`, whose length is 1.
pub data Cape { corner: Vector, along: Vector, across: Vector, up: Vector }

pub fn Cape.any(edit rng: Rng) -> Cape {
  size = draw.pick(edit rng, [1.0, 1.0, 250.0, 1e-20, 1e20])
  up = draw.direction(edit rng)
  along = up.cross(draw.vector(edit rng)).normalize_or_zero() * size
  corner = draw.vector(edit rng) * (size * 10.0 * rng.float())
  Cape { corner, along, across: up.cross(along), up }
}

// The other side of the cloth.
pub fn Cape.back(self) -> Cape {
  corner = @corner - @up * (0.004 * @along.length())
  Cape { corner, along: @across, across: @along, up: -@up }
}

pub data Sheet { points: List<Vector> = [], faces: List<List<Int>> = [] }

const side = 4

// Every cut of a cape starts with the same vertices, and there are this many.
pub const grid_size = (side + 1) * (side + 1)

pub fn Cape.cut(self, edit rng: Rng) -> Sheet {
  var sheet = Sheet {}
  for i in 0..=side {
    for j in 0..=side {
      sheet.points.push(@corner + (@along * F64(i) + @across * F64(j)) / F64(side))
    }
  }

  for i in 0..side {
    for j in 0..side {
      first = i * (side + 1) + j
      cell = turned(edit rng, [first, first + side + 1, first + side + 2, first + 1])
      if rng.chance(0.3) {
        sheet.faces.push(cell)
      } else {
        sheet.add_triangle(edit rng, cell[0], cell[1], cell[2])
        sheet.add_triangle(edit rng, cell[0], cell[2], cell[3])
      }
    }
  }

  sheet
}

// The same face, starting at any corner.
fn turned(edit rng: Rng, face: [Int]) -> List<Int> {
  start = rng.below(face.size)
  face[start..] + face[..start]
}

// It may get a vertex partway along a side. That either makes it a quad, or cuts it in two, with a
// triangle that has no area to close the crack.
fn Sheet.add_triangle(edit self, edit rng: Rng, a: Int, b: Int, c: Int) {
  if rng.chance(0.5) { return @faces.push([a, b, c]) }

  middle = @points.size
  @points.push(@points[a].mix(@points[b], 0.1 + 0.8 * rng.float()))
  if rng.chance(0.5) { return @faces.push(turned(edit rng, [a, middle, b, c])) }
  for face in [[a, middle, c], [middle, b, c], [a, b, middle]] {
    @faces.push(turned(edit rng, face))
  }
}

// Gives each face vertices of its own, as flat shading does.
pub fn Sheet.unwelded(self) -> Sheet {
  var apart = Sheet {}
  for face in @faces {
    apart.faces.push(List.filled_by(face.size, at => apart.points.size + at))
    for corner in face { apart.points.push(@points[corner]) }
  }

  apart
}

// Rounds the points as C's %g does.
pub fn Sheet.to_six_digits(self) -> Sheet {
  points = @points.map(point => vec3(six_digits(point.x), six_digits(point.y), six_digits(point.z)))
  Sheet { points, faces: @faces }
}

fn six_digits(number: F64) -> F64 {
  step = F64(10).pow(number.abs().log10().floor() - 5.0)
  (number / step).round() * step
}

// Adds the faces of `other`, wound the other way. The first `common` vertices serve both sides.
pub fn Sheet.add_back(edit self, edit rng: Rng, other: Sheet, common: Size) {
  moved = @points.size - common
  @points.extend(other.points[common..])
  for face in other.faces {
    corners = face.map(corner => if corner < common { corner } else { corner + moved })
    @faces.push(turned(edit rng, corners.reversed()))
  }
}

// The rows for `samples.text`. Each vertex has `more` after its position.
pub fn Sheet.vertex_rows(self, more: Str = "") -> Text {
  @points.map(point => "{point.x} {point.y} {point.z} {more},").join("")
}

// `first` is the number of its first vertex.
pub fn Sheet.face_rows(self, first: Int = 0) -> Text {
  @faces.map(face => "{face.map(corner => "{first + corner}").join(" ")},").join("")
}
