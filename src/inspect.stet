// Decides which vertices someone should look at, and groups them into places.
import parallel
import ./finish { Finished, Origin }
import ./simplified { Simplified }

// The bits of a vertex's flags.
pub const filled_bit = 1
pub const detached_bit = 2
pub const trimmed_bit = 4
pub const seam_bit = 8

// Losing over 10.0 percent of its weight to the bone limit changes how a vertex moves. This is the
// least that the report rounds to more.
const least_flagged_percent = 10.05

fn lost_percent(vertex: Finished) -> F64 { 100.0 * vertex.lost_share }

pub data Row { place: Size, vertex: Size }

pub data Inspection {
  flags: List<u8>,  // One for each vertex.
  rows: List<Row>,  // One for each flagged vertex. Places are numbered from 1, largest first.
}

pub fn Inspection.of(shape: Simplified, finished: [Finished]) -> Inspection {
  claim result.flags.size == finished.size

  // The filled bit is set on just those vertices that have no direct transfer.
  claim every at in 0..finished.size {
    (result.flags[at] % 2 == 1) == (finished[at].origin is not :direct(_))
  }

  // Every flagged vertex is listed.
  claim every at in 0..finished.size {
    if result.flags[at] != 0 {
      any row in result.rows { row.vertex == at }
    }
  }

  // No other vertex is.
  claim every row in result.rows { row.vertex < finished.size and result.flags[row.vertex] != 0 }

  can_open = parallel.filled_by(shape.size(), at => {
    shape.leads_twins(at) and can_open_at(shape, u32(at), finished)
  })

  flags =
    parallel.filled_by(finished.size, at => flags_for(finished[at], can_open[shape.sites[at]]))
  places = number_places(shape, flags)
  var rows = List<Row>()
  for vertex, bits in flags {
    if bits != 0 {
      rows.push(Row { place: places[shape.sites[vertex]], vertex })
    }
  }

  rows.sort_by_int(row => row.place)
  Inspection { flags, rows }
}

fn flags_for(vertex: Finished, can_open: Bool) -> u8 {
  origin = match vertex.origin {
    :direct(_) => 0
    :filled(_) => filled_bit
    :detached(_) => filled_bit + detached_bit
  }

  trimmed = if lost_percent(vertex) >= least_flagged_percent { trimmed_bit } else { 0 }
  u8(origin + trimmed + if can_open { seam_bit } else { 0 })
}

// Vertices in one place with different weights come apart when the character moves. That's right
// for lips and wrong for a hard edge, and only a person can tell which it is.
fn can_open_at(shape: Simplified, site: u32, finished: [Finished]) -> Bool {
  shape.twins(site).any(twin => not finished[twin].skin.moves_like(finished[site].skin))
}

// A place is a patch of flagged sites that edges join. Returns each flagged site's place.
fn number_places(shape: Simplified, flags: [u8]) -> List<u32> {
  var is_flagged = List.filled(shape.size(), false), flagged = List<u32>()
  for vertex, bits in flags {
    site = shape.sites[vertex]
    if bits != 0 and not replace(edit is_flagged[site], true) { flagged.push(site) }
  }

  leaders = join_patches(shape, is_flagged, flagged)
  var sizes = List.filled(shape.size(), u32(0))
  for site in flagged { sizes[leaders[site]] += 1 }

  var patches =
    flagged.filter(site => leaders[site] == site).sorted_by(site => (-Int(sizes[site]), site))
  var places = sizes  // It's only reused for its memory.
  for at, leader in patches { places[leader] = u32(at + 1) }
  for site in flagged { places[site] = places[leaders[site]] }
  places
}

// Gives each flagged site the lowest site of its patch.
fn join_patches(shape: Simplified, is_flagged: [Bool], flagged: [u32]) -> List<u32> {
  joining = parallel
    .map(shape.triangles, run => run.filter(corners => {
      corners.count(corner => is_flagged[shape.sites[corner]]) >= 2
    }))
    .flatten()

  var leaders = List.filled(shape.size(), u32(0))
  for site in flagged { leaders[site] = site }
  for [a, b, c] in joining {
    for (from, to) in [(a, b), (b, c), (c, a)] {
      if not (is_flagged[shape.sites[from]] and is_flagged[shape.sites[to]]) { continue }
      first = leader_of(shape.sites[from], edit leaders)
      second = leader_of(shape.sites[to], edit leaders)
      leaders[max(first, second)] = min(first, second)
    }
  }

  for site in flagged { leaders[site] = leader_of(site, edit leaders) }
  leaders
}

// Follows the chain of leaders to its end, and halves it on the way.
inline fn leader_of(site: u32, edit leaders: [u32]) -> u32 {
  var at = site
  while leaders[at] != at {
    leaders[at] = leaders[leaders[at]]
    at = leaders[at]
  }

  at
}

pub fn Inspection.place_count(self) -> Size { @rows.last()?.place else 0 }

pub fn Inspection.count_with(self, bit: u8) -> Int { @flags.count(bits => (bits & bit) != 0) }

pub fn Inspection.csv(self, shape: Simplified, finished: [Finished]) -> Text {
  // After the names of the columns, each row has a line.
  claim result.bytes
    == column_names.bytes + @rows.flat_map(row => @line(row, shape, finished).bytes)

  column_names + parallel.map(@rows, row => @line(row, shape, finished)).join("")
}

const column_names = "place,vertex,x,y,z,origin,doubt,lost_percent,seam\n"

spec fn origin_fields(origin: Origin) -> [u8] {
  match origin {
    :direct(_) => ",direct,,".bytes
    :filled(doubt) => ",filled,".bytes + doubt.name.bytes + ",".bytes
    :detached(doubt) => ",detached,".bytes + doubt.name.bytes + ",".bytes
  }
}

fn Inspection.line(self, row: Row, shape: Simplified, finished: [Finished]) -> Text {
  // It names the row's vertex, and says whether that vertex was filled in, and why.
  claim (
    signed_decimal(row.place) + ",".bytes + signed_decimal(row.vertex) + ",".bytes
  ).is_prefix_of(result.bytes)
  claim any at in 0..result.size {
    appears_at(result.bytes, origin_fields(finished[row.vertex].origin), at)
  }

  claim result.ends_with("\n")

  Row { place, vertex } = row
  position = shape.positions.at(vertex)
  origin = match finished[vertex].origin {
    :direct(_) => "direct,"
    :filled(doubt) => "filled,{doubt.name}"
    :detached(doubt) => "detached,{doubt.name}"
  }

  lost = lost_percent(finished[vertex]).to_fixed(1)
  seam = if (@flags[vertex] & seam_bit) != 0 { "yes" } else { "no" }
  var out = "{place},{vertex},{position.x},{position.y},{position.z}"
  spec at = out.size
  out.add(",{origin},{lost},{seam}\n")
  prove appears_at(out.bytes, origin_fields(finished[vertex].origin), at)
  out
}
