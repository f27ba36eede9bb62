// Finds each new vertex's closest compatible point on the original, or why it has none.
import parallel
import ./original { Shape }
import ./packet { lanes }
import ./search { Hit, Query, Surface }
import ./simplified { Simplified }
import ./sweep { Aim, Sweep }
import ./triangle { Cone, Position }

// Why a vertex has no direct transfer.
pub type Doubt = no_normal | too_far | faces_away | excluded

pub type Match = found(Hit) | doubtful(Doubt)

// How many vertices one core takes at a time.
const run_size = 512

data Surfaces { allowed: Surface, excluded: Surface, reach: F64, min_cosine: F64 }

// This takes the shape so that its memory is free for what comes next.
fn match_runs(take from: Shape, to: Simplified, reach: F64, degrees: F64) -> List<List<Match>> {
  surfaces = Surfaces {
    allowed: Surface { tree: from.allowed, positions: from.positions },
    excluded: Surface { tree: from.excluded, positions: from.positions },
    reach,
    min_cosine: degrees.to_radians().cos(),
  }

  parallel.map(to.order.chunks(run_size).list(), run => surfaces.match_run(to, run))
}

pub fn match_all(take from: Shape, to: Simplified, reach: F64, degrees: F64) -> List<Match> {
  claim result.size == to.size()

  found = match_runs(from, to, reach, degrees)
  var places = List.filled(to.size(), u32(0))
  for at, vertex in to.order { places[vertex] = u32(at) }
  parallel.filled_by(
    to.size(),
    vertex => found[places[vertex] / run_size][places[vertex] % run_size],
  )
}

fn Surfaces.match_run(self, to: Simplified, run: [u32]) -> List<Match> {
  var matches = List<Match>.filled(run.size, :doubtful(:no_normal))
  var aims = List<Aim>(), places = List<Size>()
  for at, vertex in run {
    aims.push(Aim { point: to.positions.at(vertex), normal: to.normal(vertex) else continue })
    places.push(at)
  }

  var sweep = Sweep.new(@allowed, @reach, @min_cosine)
  for first in 0..aims.size by lanes {
    group = aims[first..].first_items(lanes)
    hits = sweep.closest(group)
    for at, aim in group { matches[places[first + at]] = @match_for(aim, hits[at]) }
  }

  matches
}

fn Surfaces.match_for(self, aim: Aim, closest: Hit?) -> Match {
  hit = closest else return :doubtful(@doubt_at(aim.point))
  cone = Cone { normal: aim.normal, min_cosine: @min_cosine }

  // This asks the corners that are about to be blended, and not the search's copy of them.
  if not @allowed.positions.triangle(hit.corners).faces(cone) {
    panic("the search returned a triangle that faces away")
  }

  :found(hit)
}

// Blames the closest surface within reach, if there is one.
fn Surfaces.doubt_at(self, point: Position) -> Doubt {
  query = Query { point, cone: none }
  prop = @excluded.closest(query, @reach) else {
    return if @allowed.has_any_within(point, @reach) { :faces_away } else { :too_far }
  }

  // An allowed surface that's much farther than the excluded one can't take the blame.
  reach = min(@reach, 1.01 * prop.distance())
  turned = @allowed.closest(query, reach) else return :excluded
  distance = turned.distance()
  if prop.spot.distance_squared <= distance * distance { :excluded } else { :faces_away }
}
