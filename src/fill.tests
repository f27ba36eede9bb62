import vectors { vec3, vec4 }
import ./points { Points }
import ./skin { Pull }
import ./surfaces { points_of }
import ./triangle { Corners }

fn along_x(xs: [F32], take triangles: List<Corners>) -> Simplified {
  Simplified.of(points_of(xs.map(x => vec3(x, 0.0, 0.0))), [triangles], Points.empty())
}

// Sites along the x axis. Each is joined to the next, unless the chain breaks before that one.
fn chain(xs: [F32], breaks: [Int]) -> Simplified {
  var triangles = List<Corners>()
  for at in 1..xs.size {
    if not breaks.has(at) { triangles.push([u32(at - 1), u32(at), u32(at)]) }
  }

  along_x(xs, triangles)
}

// What every site has after the fill.
data Sites { details: List<Detail>, is_detached: List<Bool> }

fn fill_gaps(mesh: Simplified, known: [Detail?]) -> Sites {
  is_gap = known.map(detail => detail is none)
  filled = from_neighbors(
    mesh,
    is_gap,
    256,
    _ => 0,
    sites => sites.map(site => known[site] else panic("it isn't a gap")),
  )
  Sites {
    details: List.filled_by(known.size, at => known[at] else copy filled.detail(u32(at))),
    is_detached: List.filled_by(known.size, at => is_gap[at] and filled.is_detached_at(u32(at))),
  }
}

fn solid(red: F64, bone: u16) -> Detail {
  var mixer = Mixer.new(256), detail = Detail.empty()
  mixer.add(1, _ => Influence { bone, share: 1.0 })
  mixer.empty_into(edit detail)
  detail.color = vec4(red, 0.0, 0.0, 255.0)
  detail
}

fn reds(filled: Sites) -> List<u8> { filled.details.map(detail => detail.rounded_color()[0]) }

test "a hole fades from one side to the other, by distance" {
  sites = chain([0.0, 1.0, 2.0, 4.0, 5.0], [])
  filled = fill_gaps(sites, [solid(0.0, 1), none, none, none, solid(250.0, 2)])
  expect reds(filled) == [0, 50, 100, 200, 250]
  var pulls = List<Pull>()
  expect filled.details[1].skin(4, edit pulls).weights().map(each => (each.bone, each.amount))
    == [(1, 204), (2, 51)]
  expect not filled.is_detached.has(true)
}

test "a fill follows the edges, and doesn't jump to something that's nearer" {
  sites = chain([0.0, 5.0, 9.0, 9.1], [3])
  filled = fill_gaps(sites, [solid(10.0, 1), none, none, solid(250.0, 2)])
  expect reds(filled) == [10, 10, 10, 250]
}

test "a loose piece takes after the closest known site" {
  sites = chain([0.0, 5.0, 7.0, 8.0, -1e30], [2, 4])
  filled = fill_gaps(sites, [solid(10.0, 1), solid(250.0, 2), none, none, none])
  expect reds(filled)[..4] == [10, 250, 250, 250]
  expect filled.is_detached == [false, false, true, true, true]
}

test "a hole that's much deeper than the smoothing is filled to its end" {
  var known = List<Detail?>.filled(200, none)
  known[0] = solid(77.0, 1)
  filled = fill_gaps(chain(List.filled_by(200, at => F32(at)), []), known)
  expect reds(filled) == List.filled(200, 77)
}

test "a site among many bones keeps the strongest" {
  sites = along_x(List.filled_by(41, at => F32(at)), List.filled_by(40, at => [0, 0, u32(at + 1)]))
  known = List.filled_by(41, at => if at == 0 { none } else { some(solid(0.0, u16(at))) })
  influences = fill_gaps(sites, known).details[0].influences
  expect influences.map(each => Int(each.bone)) == List.filled_by(16, at => at + 1)
}

data Step { red: u8?, is_joined: Bool }
type Steps = List<Step> where it.size <= 12

test "known sites are kept, and a fill invents no color or bone" (first: u8, rest: Steps) {
  steps = [Step { red: first, is_joined: false }] + rest
  breaks = List.filled_by(steps.size, at => at).filter(at => not steps[at].is_joined)
  known = steps.map(step => step.red.map(red => solid(F64(red), red)))
  given = steps.filter_map(step => step.red)

  filled = fill_gaps(chain(List.filled_by(steps.size, at => F32(at * at)), breaks), known)
  for at, detail in filled.details {
    expect known[at] is none or known[at] == detail
    expect given.any(red => red <= reds(filled)[at]) and given.any(red => red >= reds(filled)[at])
    expect detail.influences.all(each => given.any(red => red == each.bone))
  }
}
