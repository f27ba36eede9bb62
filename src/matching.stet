// Finds each new vertex's closest compatible point on the original, or why it has none.
import parallel
import ./original { Shape }
import ./packet { lanes }
import ./parts { Choice }
import ./pruning { is_closest }
import ./search { Hit, Query, Surface }
import ./simplified { Simplified }
import ./sweep { Aim, Sweep }
import ./triangle { Position, angle_slack }

// Why a vertex has no direct transfer.
pub type Doubt = no_normal | too_far | faces_away | excluded | other_part

pub type Match = found(Hit) | doubtful(Doubt)

// How many vertices one core takes at a time.
const run_size = 512

data Surfaces { allowed: Surface, excluded: Surface, reach: F64, degrees: F64 }

// Past this, a triangle may be edge-on to a normal that was only rounded to F32s.
const widest_degrees = 89.999_99

// The least cosine that's within a limit.
pub fn cosine(degrees: F64) -> F64 {
  min(degrees + angle_slack, widest_degrees).to_radians().cos()
}

pub fn aim_of(to: Simplified, vertex: Size) -> Aim? {
  Aim { point: to.positions.at(vertex), normal: try to.normal(vertex), choice: to.choice(vertex) }
}

// A vertex is found on the closest allowed triangle that's in a part that it may take from, faces
// its normal's way and is within reach. It's only doubtful if there's none, or it has no normal.
pub spec fn is_verdict_on(
  to: Simplified,
  vertex: Size,
  own: Match,
  allowed: Surface,
  reach: F64,
  degrees: F64,
) -> Bool {
  aim = aim_of(to, vertex) else return own is :doubtful(:no_normal)
  query = aim.query(cosine(degrees))
  match own {
    :found(hit) => allowed.answers(query, hit)
      and hit.spot.distance_squared <= reach * reach
      and is_closest(allowed, query, reach, hit)
    :doubtful(doubt) => doubt is not :no_normal and is_closest(allowed, query, reach, none)
  }
}

// This takes the shape so that its memory is free for what comes next.
fn match_runs(take from: Shape, to: Simplified, reach: F64, degrees: F64) -> List<List<Match>> {
  claim result.size == to.order.size.ceil_div(run_size)
  claim every at, vertex in to.order {
    at % run_size < result[at / run_size].size
      and is_verdict_on(
        to,
        vertex,
        result[at / run_size][at % run_size],
        from.surface(),
        reach,
        degrees,
      )
  }

  surfaces = Surfaces {
    allowed: from.surface(),
    excluded: Surface { tree: from.excluded, positions: from.positions },
    reach,
    degrees,
  }

  parallel.filled_by(
    to.order.size.ceil_div(run_size),
    number => surfaces.match_run(to, to.order[number * run_size..].first_items(run_size)),
  )
}

pub fn match_all(take from: Shape, to: Simplified, reach: F64, degrees: F64) -> List<Match> {
  claim result.size == to.size()
  claim every vertex, own in result {
    is_verdict_on(to, vertex, own, from.surface(), reach, degrees)
  }

  found = match_runs(from, to, reach, degrees)
  var places = List.filled(to.size(), u32(0))
  for at, vertex in to.order {
    invariant every done in to.order[..at] {
      done < places.size and places[done] < at and to.order[places[done]] == done
    }

    places[vertex] = u32(at)
  }

  parallel.filled_by(
    to.size(),
    vertex => found[places[vertex] / run_size][places[vertex] % run_size],
  )
}

fn Surfaces.match_run(self, to: Simplified, run: [u32]) -> List<Match> {
  claim result.size == run.size
  claim every at, vertex in run {
    is_verdict_on(to, vertex, result[at], @allowed, @reach, @degrees)
  }

  var matches = List<Match>.filled(run.size, :doubtful(:no_normal))
  (aims, places) = aims_of(to, run)
  var sweep = Sweep.new(@allowed, @reach, cosine(@degrees))
  for first in 0..aims.size by lanes {
    invariant every k, vertex in run {
      if aim_of(to, vertex) is none { matches[k] is :doubtful(:no_normal) }
    }

    group = aims[first..].first_items(lanes)
    hits = sweep.closest(group)
    for at, aim in group {
      invariant every k in 0..first + at {
        is_verdict_on(to, run[places[k]], matches[places[k]], @allowed, @reach, @degrees)
      }

      matches[places[first + at]] = if hits[at] is some(hit) {
        :found(hit)
      } else {
        :doubtful(@doubt_at(to, aim))
      }
    }
  }

  matches
}

// The aims of those vertices that have a normal, and where each of them is in the run.
fn aims_of(to: Simplified, run: [u32]) -> (List<Aim>, List<Size>) {
  claim result.0.size == result.1.size
  claim every k, at in result.1 {
    at < run.size and identical(aim_of(to, run[at]), some(result.0[k]))
  }

  claim every at, vertex in run { aim_of(to, vertex) is none or result.1.has(at) }

  var aims = List<Aim>(), places = List<Size>()
  for at, vertex in run {
    aims.push(aim_of(to, vertex) else continue)
    places.push(at)
  }

  (aims, places)
}

// Blames the closest surface within reach, if there is one.
fn Surfaces.doubt_at(self, to: Simplified, aim: Aim) -> Doubt {
  claim result is not :no_normal

  // Each of these is the square of the distance to the closest surface of one kind.
  Aim { point, choice, .. } = aim
  excluded = @square_to(@excluded, point, :all, out_of_reach)
  other_part = if choice is :only(own) {
    @square_to(@allowed, point, :all_but(own), excluded)
  } else {
    out_of_reach
  }

  // If there's neither, then any triangle at all takes the blame, and that's quicker to look for.
  barred = min(excluded, other_part)
  if barred == out_of_reach {
    return if @allowed.has_any_within(point, @reach) { :faces_away } else { :too_far }
  }

  turned = @square_to(@allowed, point, choice, barred)
  doubt = closest_of(excluded, other_part, turned)

  // The one exception: without parts, an excluded surface also wins if it's within the other's
  // distance once that's been rounded. Ties were judged that way before there was `--parts`, and
  // the reports of runs that don't use it had to stay the same, byte for byte.
  if to.choices is none and excluded <= turned.sqrt() * turned.sqrt() { :excluded } else { doubt }
}

// Of those that are as close, the first that's listed takes the blame.
fn closest_of(excluded: F64, other_part: F64, turned: F64) -> Doubt {
  if excluded <= min(other_part, turned) {
    :excluded
  } else if other_part <= turned {
    :other_part
  } else {
    :faces_away
  }
}

const out_of_reach = F64.infinity()

// The square of the distance to a surface's chosen parts, whichever way they face. It doesn't look
// much farther than the `rival` square, since nothing there could take the blame.
fn Surfaces.square_to(self, surface: Surface, point: Position, choice: Choice, rival: F64) -> F64 {
  hit = surface.closest(Query { point, cone: none, choice }, min(@reach, 1.01 * rival.sqrt()))
  hit?.spot.distance_squared else out_of_reach
}
