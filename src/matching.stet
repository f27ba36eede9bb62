// Finds each new vertex's closest compatible point on the original, or why it has none.
import parallel
import ./original { Shape }
import ./packet { lanes }
import ./parts { Choice }
import ./pruning { is_closest }
import ./search { Hit, Query, Surface }
import ./simplified { Simplified }
import ./sweep { Aim, Sweep }
import ./triangle { Position, angle_slack }

// Why a vertex has no direct transfer.
pub type Doubt = no_normal | too_far | faces_away | excluded | other_part

pub type Match = found(Hit) | doubtful(Doubt)

// How many vertices one core takes at a time.
const run_size = 512

data Surfaces { allowed: Surface, excluded: Surface, reach: F64, degrees: F64, has_parts: Bool }

// Past this, a triangle may be edge-on to a normal that was only rounded to F32s.
const widest_degrees = 89.999_99

// The least cosine that's within a limit.
pub fn cosine(degrees: F64) -> F64 {
  min(degrees + angle_slack, widest_degrees).to_radians().cos()
}

pub fn aim_of(to: Simplified, vertex: Size) -> Aim? {
  Aim { point: to.positions.at(vertex), normal: try to.normal(vertex), choice: to.choice(vertex) }
}

// A vertex is found on the closest allowed triangle that's in a part that it may take from, faces
// its normal's way and is within reach. It's only doubtful if there's none, or it has no normal.
pub spec fn is_verdict_on(
  to: Simplified,
  vertex: Size,
  own: Match,
  allowed: Surface,
  reach: F64,
  degrees: F64,
) -> Bool {
  aim = aim_of(to, vertex) else return own is :doubtful(:no_normal)
  query = aim.query(cosine(degrees))
  match own {
    :found(hit) => allowed.answers(query, hit)
      and hit.spot.distance_squared <= reach * reach
      and is_closest(allowed, query, reach, hit)
    :doubtful(doubt) => doubt is not :no_normal and is_closest(allowed, query, reach, none)
  }
}

// This takes the shape so that its memory is free for what comes next.
fn match_runs(take from: Shape, to: Simplified, reach: F64, degrees: F64) -> List<List<Match>> {
  claim result.size == to.order.size.ceil_div(run_size)
  claim every at, vertex in to.order {
    at % run_size < result[at / run_size].size
      and is_verdict_on(
        to,
        vertex,
        result[at / run_size][at % run_size],
        from.surface(),
        reach,
        degrees,
      )
  }

  surfaces = Surfaces {
    allowed: from.surface(),
    excluded: Surface { tree: from.excluded, positions: from.positions },
    reach,
    degrees,
    has_parts: to.choices is not none,
  }

  parallel.filled_by(
    to.order.size.ceil_div(run_size),
    number => surfaces.match_run(to, to.order[number * run_size..].first_items(run_size)),
  )
}

pub fn match_all(take from: Shape, to: Simplified, reach: F64, degrees: F64) -> List<Match> {
  claim result.size == to.size()
  claim every vertex, own in result {
    is_verdict_on(to, vertex, own, from.surface(), reach, degrees)
  }

  found = match_runs(from, to, reach, degrees)
  var places = List.filled(to.size(), u32(0))
  for at, vertex in to.order {
    invariant every done in to.order[..at] {
      done < places.size and places[done] < at and to.order[places[done]] == done
    }

    places[vertex] = u32(at)
  }

  parallel.filled_by(
    to.size(),
    vertex => found[places[vertex] / run_size][places[vertex] % run_size],
  )
}

fn Surfaces.match_run(self, to: Simplified, run: [u32]) -> List<Match> {
  claim result.size == run.size
  claim every at, vertex in run {
    is_verdict_on(to, vertex, result[at], @allowed, @reach, @degrees)
  }

  var matches = List<Match>.filled(run.size, :doubtful(:no_normal))
  (aims, places) = aims_of(to, run)
  var sweep = Sweep.new(@allowed, @reach, cosine(@degrees))
  for first in 0..aims.size by lanes {
    invariant every k, vertex in run {
      if aim_of(to, vertex) is none { matches[k] is :doubtful(:no_normal) }
    }

    group = aims[first..].first_items(lanes)
    hits = sweep.closest(group)
    for at, aim in group {
      invariant every k in 0..first + at {
        is_verdict_on(to, run[places[k]], matches[places[k]], @allowed, @reach, @degrees)
      }

      matches[places[first + at]] = if hits[at] is some(hit) {
        :found(hit)
      } else {
        :doubtful(@doubt_at(aim.point, aim.choice))
      }
    }
  }

  matches
}

// The aims of those vertices that have a normal, and where each of them is in the run.
fn aims_of(to: Simplified, run: [u32]) -> (List<Aim>, List<Size>) {
  claim result.0.size == result.1.size
  claim every k, at in result.1 {
    at < run.size and identical(aim_of(to, run[at]), some(result.0[k]))
  }

  claim every at, vertex in run { aim_of(to, vertex) is none or result.1.has(at) }

  var aims = List<Aim>(), places = List<Size>()
  for at, vertex in run {
    aims.push(aim_of(to, vertex) else continue)
    places.push(at)
  }

  (aims, places)
}

// Blames the closest surface within reach, if there is one. Of those that are as close, an excluded
// one comes first, and one that only faces away comes last.
fn Surfaces.doubt_at(self, point: Position, choice: Choice) -> Doubt {
  claim result is not :no_normal

  var barred = @excluded.closest(Query { point, cone: none }, @reach), doubt = Doubt.excluded
  if choice is :only(own) {
    others = Query { point, cone: none, choice: :all_but(own) }
    if @allowed.closest(others, @reach_past(barred)) is some(other)
        and other.spot.distance_squared < (barred?.spot.distance_squared else F64.infinity()) {
      (barred, doubt) = (other, :other_part)
    }
  }

  limit = barred?.spot.distance_squared else {
    return if @allowed.has_any_within(point, @reach) { :faces_away } else { :too_far }
  }

  turned =
    @allowed.closest(Query { point, cone: none, choice }, @reach_past(barred)) else return doubt

  if limit <= turned.spot.distance_squared { return doubt }

  // Squaring the root can round up, and a report without parts has to keep the ties that this
  // makes.
  distance = turned.distance()
  if not @has_parts and limit <= distance * distance { doubt } else { :faces_away }
}

// A surface that's much farther than one that's been found can't take the blame.
fn Surfaces.reach_past(self, found: Hit?) -> F64 {
  if found is some(hit) { min(@reach, 1.01 * hit.distance()) } else { @reach }
}
