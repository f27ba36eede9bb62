// Fills the sites that got no direct transfer from their neighbors.
import parallel
import vectors { Vec4 }
import ./detail { Detail, Influence, Mixer }
import ./facets { Facet }
import ./leaves { Leaves }
import ./parts { Part }
import ./search { Query, Surface }
import ./simplified { Simplified }
import ./tree { Tree }

const smoothing_passes = 32

// Far more than a console keeps. Without a limit, every bone around a hole would reach all of it.
const max_influences = 16

pub type Filled {
  places: List<u32>,  // Where each gap is in the lists below.
  details: List<Detail>,
  is_detached: List<Bool>,
}

pub fn Filled.detail(self, gap: u32) -> read Detail { @details[@places[gap]] }

// No path of edges leads from the gap to a site that was known.
pub fn Filled.is_detached_at(self, gap: u32) -> Bool { @is_detached[@places[gap]] }

// Nearer neighbors count for more.
data Link { neighbor: u32, closeness: F64 }

// The gaps and the known sites around them, numbered afresh with the gaps first.
data Holes {
  sites: List<u32>,
  gap_count: Size,
  places: List<u32>,  // The inverse of `sites`.
  links: List<Link>,
  starts: List<Size>,  // Where each gap's links start, and where the last one's end.
  bone_count: Size,
}

const nowhere = u32.max_value()

// `is_gap` is true of the sites to fill, which aren't all of them. `known` gives the details of
// others, whose bones are below `bone_count`, and `source_of` the part that one's came from.
pub fn from_neighbors(
  mesh: Simplified,
  is_gap: [Bool],
  bone_count: Size,
  source_of: pure fn(u32) -> Part,
  known: pure fn([u32]) -> List<Detail>,
) -> Filled {
  require is_gap.size == mesh.size()

  holes = Holes.of(mesh, is_gap, bone_count)
  var details = List.filled(holes.gap_count, Detail.empty())
  details.append(in_batches(holes.sites[holes.gap_count..], known))
  is_detached = holes.spread_inward(edit details).map(is_reached => not is_reached)

  // A loose piece, such as a button, has no neighbors but the known sites that are near it in
  // space.
  loose = List.filled_by(holes.gap_count, gap => gap).filter(gap => is_detached[gap])
  closest = closest_known(mesh, is_gap, source_of, loose.map(gap => holes.sites[gap]))
  for at, detail in take in_batches(closest, known) { details[loose[at]] = detail }

  // Each ring only saw the one outside it, which leaves a crease where two sides meet.
  holes.smooth(is_detached, edit details)
  Filled { places: take holes.places, details, is_detached }
}

// How many sites one core takes at a time.
const batch_size = 128

inline fn in_batches<T: Plain>(
  sites: [T],
  details_of: pure fn([T]) -> List<Detail>,
) -> List<Detail> {
  var details = List<Detail>()
  for batch in take parallel.map(sites.chunks(batch_size).list(), details_of) {
    details.append(batch)
  }

  details
}

fn Holes.of(mesh: Simplified, is_gap: [Bool], bone_count: Size) -> Holes {
  var sites = List<u32>(), places = List.filled(mesh.size(), nowhere)
  for site, is_one in is_gap {
    if is_one {
      places[site] = u32(sites.size)
      sites.push(u32(site))
    }
  }

  gap_count = sites.size
  var links = List<Link>(), starts = List<Size>()
  for edge in mesh.edges_from(is_gap) {
    if places[edge.to] == nowhere {
      places[edge.to] = u32(sites.size)
      sites.push(edge.to)
    }

    // No two sites are in one place, so no distance is 0.
    distance =
      (mesh.positions.at(edge.to).to_f64() - mesh.positions.at(edge.from).to_f64()).length()
    starts.grow_to(places[edge.from] + 1, links.size)
    links.push(Link { neighbor: places[edge.to], closeness: 1.0 / distance })
  }

  starts.grow_to(gap_count + 1, links.size)
  Holes { sites, gap_count, places, links, starts, bone_count }
}

inline fn Holes.links_of(self, gap: Size) -> [Link] { @links[@starts[gap]..@starts[gap + 1]] }

// Fills one ring of gaps at a time, starting next to the known sites. Returns which it reached.
fn Holes.spread_inward(self, edit details: [Detail]) -> List<Bool> {
  var is_reached =
    List.filled_by(@gap_count, gap => { @links_of(gap).any(link => link.neighbor >= @gap_count) })

  var ring = List.filled_by(@gap_count, gap => gap).filter(gap => is_reached[gap])
  while not ring.is_empty() {
    // All the averages are worked out before any is stored, so their order makes no difference.
    averages = in_batches(ring, gaps => {
      var mixer = Mixer.new(@bone_count), found = List.filled(gaps.size, Detail.empty())
      for at, gap in gaps { average(@links_of(gap), details, edit mixer, edit found[at]) }
      found
    })

    for at, detail in take averages { details[ring[at]] = detail }

    var next = List<Int>()
    for gap in ring {
      for Link { neighbor, .. } in @links_of(gap) {
        if neighbor < @gap_count and not replace(edit is_reached[neighbor], true) {
          next.push(neighbor)
        }
      }
    }

    ring = next
  }

  is_reached
}

// Each loose site follows the nearest whose detail came from a part that it may take from, or the
// nearest of all if there's none.
fn closest_known(
  mesh: Simplified,
  is_gap: [Bool],
  source_of: pure fn(u32) -> Part,
  loose: [u32],
) -> List<u32> {
  if loose.is_empty() { return [] }

  var known = List<u32>()
  for vertex in mesh.order {
    if mesh.sites[vertex] == vertex and not is_gap[vertex] { known.push(vertex) }
  }

  points = Leaves.of_neighbors(mesh.positions, known.size, at => Facet {
    corners: [known[at]; 3],
    part: source_of(known[at]),
  })

  tree = Tree.new(mesh.positions, points)
  surface = Surface { tree, positions: mesh.positions }
  parallel.map(loose, site => {
    query = Query { point: mesh.positions.at(site), cone: none, choice: mesh.choice(site) }
    hit = surface.closest(query, F64.infinity())
      else surface.closest(Query { ..query, choice: :all }, F64.infinity())
    hit?.facet.corners[0] else panic("some site is known")
  })
}

// A loose piece is left alone. With no rim to hold it, it would fade to its own average.
fn Holes.smooth(self, is_detached: [Bool], edit details: List<Detail>) {
  var next = copy details
  for _ in 0..smoothing_passes {
    next[..@gap_count].parallel_chunks(batch_size, (first, edit batch) => {
      var mixer = Mixer.new(@bone_count)
      for at, edit detail in batch {
        if is_detached[first + at] { continue }
        average(@links_of(first + at), details, edit mixer, edit detail)
      }
    })

    swap(edit details, edit next)
  }
}

// A neighbor that has no bones hasn't been filled yet.
fn average(links: [Link], details: [Detail], edit mixer: Mixer, edit mean: Detail) {
  var color = Vec4<F64>.zero(), total = 0.0
  for Link { neighbor, closeness } in links {
    influences = details[neighbor].influences[..]
    if influences.is_empty() { continue }
    mixer.add(influences.size, at => Influence {
      ..influences[at],
      share: influences[at].share * closeness,
    })

    color += details[neighbor].color * closeness
    total += closeness
  }

  mean.color = color / total
  mixer.empty_into(edit mean)
  mean.keep_strongest(max_influences)
}
