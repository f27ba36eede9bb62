// What the search found, for each vertex and for each site.
import parallel
import ./matching { Match }
import ./row_set { RowSet }
import ./search { Hit }
import ./simplified { Simplified }

// A site's stand-in is the vertex with its closest direct transfer. It speaks for the site when
// other vertices are filled, and when its seam is closed. It's only looked for once, since a site
// can have any number of vertices.
pub data Findings {
  matches: List<Match>,  // One for each vertex.
  stand_ins: List<u32>,  // For each site, its stand-in, or a doubtful vertex if it has no other.
}

pub fn Findings.of(to: Simplified, take matches: List<Match>) -> Findings {
  claim identical(result.matches, matches)

  stand_ins = parallel.filled_by(to.size(), at => {
    if to.leads_twins(at) { closest_twin(to, u32(at), matches) } else { u32(at) }
  })

  Findings { matches, stand_ins }
}

fn closest_twin(to: Simplified, site: u32, matches: [Match]) -> u32 {
  var closest = site
  for twin in to.twins(site) {
    :found(hit) = matches[twin] else continue
    if matches[closest] is :found(known) and known.distance() <= hit.distance() { continue }
    closest = twin
  }

  closest
}

// The hit of a site's stand-in. A site that has none is a gap.
pub inline fn Findings.hit_at(self, site: u32) -> Hit? {
  :found(hit) = @matches[@stand_ins[site]] else return none
  hit
}

pub inline fn Findings.known_at(self, site: u32) -> Hit {
  @hit_at(site) else panic("it isn't a gap")
}

pub fn Findings.has_any_hit(self) -> Bool { @matches.any(own => own is :found(_)) }

// Those of the original's `vertex_count` vertices that are corners of a triangle that was hit.
pub fn Findings.corners_hit(self, vertex_count: Size) -> RowSet {
  var bits = List.filled(vertex_count.ceil_div(64), u64(0))
  for own in @matches {
    :found(hit) = own else continue
    for corner in hit.facet.corners { bits[corner / 64] |= u64(1) << (corner % 64) }
  }

  RowSet.of_bits(bits)
}
