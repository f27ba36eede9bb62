// Finds each new vertex's closest compatible point on the original, or why it has none.
import parallel
import ./bounds { Curve }
import ./original { Shape }
import ./packet { lanes }
import ./search { Hit, Query, Surface }
import ./simplified { Simplified }
import ./sweep { Sweep }
import ./triangle { Cone, Position, Triangle }

// Why a vertex has no direct transfer.
pub type Doubt = no_normal | too_far | faces_away | excluded

pub type Match = found(Hit) | doubtful(Doubt)

// How many vertices one core takes at a time.
const run_size = 512

data Surfaces { allowed: Surface, excluded: Surface, reach: F64, min_cosine: F64 }

// This takes the shape so that its memory is free for what comes next.
pub fn match_all(take from: Shape, to: Simplified, reach: F64, degrees: F64) -> List<Match> {
  claim result.size == to.vertices.size

  surfaces = Surfaces {
    allowed: Surface { tree: from.allowed, positions: from.positions },
    excluded: Surface { tree: from.excluded, positions: from.positions },
    reach,
    min_cosine: degrees.to_radians().cos(),
  }

  curve = Curve.through(from.allowed.bounds)
  var order = parallel.filled_by(to.vertices.size, at => (curve.code(to.position(at).to_f64()), at))
  order.retain(((_, at)) => to.vertices[at].normal is not none)
  parallel.sort_by_int(edit order, ((code, _)) => code)
  found = parallel.map(order.chunks(run_size).list(), run => surfaces.match_run(to, run))

  var matches = List<Match>.filled(to.vertices.size, :doubtful(:no_normal))
  for at, (_, vertex) in order { matches[vertex] = found[at / run_size][at % run_size] }
  matches
}

fn Surfaces.match_run(self, to: Simplified, run: [(Int, Int)]) -> List<Match> {
  var sweep = Sweep.new(@allowed, @reach), matches = List<Match>()
  for group in run.chunks(lanes) {
    queries = group.map(((_, at)) => Query {
      point: to.position(at),
      cone: to.vertices[at].normal.map(normal => Cone { normal, min_cosine: @min_cosine }),
    })

    hits = sweep.closest(queries)
    for at, query in queries { matches.push(@match_for(query, hits[at])) }
  }

  matches
}

fn Surfaces.match_for(self, query: Query, closest: Hit?) -> Match {
  cone = query.cone else return :doubtful(:no_normal)
  hit = closest else return :doubtful(@doubt_at(query.point))

  // This asks the corners that are about to be blended, and not the search's copy of them.
  if not Triangle.at(@allowed.positions, hit.corners).faces(cone) {
    panic("the search returned a triangle that faces away")
  }

  :found(hit)
}

// Blames the closest surface within reach, if there is one.
fn Surfaces.doubt_at(self, point: Position) -> Doubt {
  query = Query { point, cone: none }
  prop = @excluded.closest(query, @reach) else {
    return if @allowed.has_any_within(point, @reach) { :faces_away } else { :too_far }
  }

  // An allowed surface that's much farther than the excluded one can't take the blame.
  reach = min(@reach, 1.01 * prop.spot.distance_squared.sqrt())
  turned = @allowed.closest(query, reach) else return :excluded
  distance = turned.spot.distance_squared.sqrt()
  if prop.spot.distance_squared <= distance * distance { :excluded } else { :faces_away }
}
