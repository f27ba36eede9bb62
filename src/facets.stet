// Triangles, with the parts that their faces belong to.
import ./parts { Part }
import ./triangle { Corners }

pub data Facet { corners: Corners, part: Part = 0 }

// Its vertices from the lowest up, its part and then its corners as they're listed, as the digits
// of one number.
pub spec fn Facet.rank(self) -> Int {
  (as_digits(ascending(@corners)) * (1 << 16) + @part) * (1 << 96) + as_digits(@corners)
}

spec fn as_digits(corners: Corners) -> Int {
  (Int(corners[0]) * (1 << 32) + corners[1]) * (1 << 32) + corners[2]
}

inline fn ascending(corners: Corners) -> Corners {
  claim result.is_sorted() and is_permutation(result, corners)

  [a, b, c] = corners
  (low, high) = (min(a, b), max(a, b))
  [min(low, c), max(low, min(high, c)), max(high, c)]
}

// Of two that are exactly as close, the one that precedes the other is the source.
pub inline fn Facet.precedes(self, other: Facet) -> Bool {
  claim result == (@rank() < other.rank())

  (ascending(@corners), @part, @corners) < (ascending(other.corners), other.part, other.corners)
}

// The parts have a list of their own, so that a mesh that isn't cut into any pays nothing for them.
pub type Facets {
  pub readonly corners: List<Corners>,
  pub readonly parts: List<Part>,  // This may stop early, if the rest are 0.
}
  claim @parts.size <= @corners.size

pub fn Facets.of(take corners: List<Corners>, take parts: List<Part> = []) -> Facets {
  require parts.size <= corners.size

  Facets { corners, parts }
}

pub fn Facets.with_room_for(count: Size) -> Facets {
  var corners = List<Corners>()
  corners.reserve_exact(count)
  Facets.of(corners)
}

pub inline fn Facets.made_by(count: Size, facet_at: pure fn(Size) -> Facet) -> Facets {
  claim every facet: Facet {
    if result.has(facet) {
      any at in 0..count { facet_at(at) == facet }
    }
  }

  var made = Facets.with_room_for(count)
  for at in 0..count {
    invariant every facet: Facet {
      if made.has(facet) {
        any done in 0..at { facet_at(done) == facet }
      }
    }

    made.push(facet_at(at))
  }

  made
}

pub inline fn Facets.size(self) -> Size { @corners.size }

pub inline fn Facets.part(self, at: Size) -> Part {
  if at < @parts.size { @parts[at] } else { 0 }
}

pub inline fn Facets.at(self, at: Size) -> Facet {
  Facet { corners: @corners[at], part: @part(at) }
}

pub spec fn Facets.has_at(self, at: Int, facet: Facet) -> Bool {
  0 <= at < @corners.size
    and @corners[at] == facet.corners
    and facet.part == if at < @parts.size { @parts[at] } else { 0 }
}

pub spec fn Facets.has(self, facet: Facet) -> Bool {
  any at in 0..@corners.size { @has_at(at, facet) }
}

pub inline fn Facets.push(edit self, facet: Facet) {
  claim every each: Facet { @has(each) == ((old self).has(each) or each == facet) }

  if facet.part != 0 {
    @parts.grow_to(@corners.size, 0)
    @parts.push(facet.part)
  }

  @corners.push(facet.corners)
}

// Adds `count` of another list's, from `first` on.
pub inline fn Facets.extend(edit self, from: Facets, first: Size, count: Size) {
  claim every each: Facet {
    @has(each) == ((old self).has(each) or any at in first..first + count { from.has_at(at, each) })
  }

  if first < from.parts.size {
    @parts.grow_to(@corners.size, 0)
    @parts.extend(from.parts[first..].first_items(count))
  }

  @corners.extend(from.corners[first..first + count])
}

// Repeats the last one until their number is a multiple of `step`.
pub inline fn Facets.pad(edit self, step: Size) {
  claim every each: Facet { @has(each) == (old self).has(each) }

  while @size() % step != 0 { @push(@at(@size() - 1)) }
}
