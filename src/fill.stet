// Fills the sites that got no direct transfer from their neighbors.
import parallel
import ./detail { Detail }
import ./search { Query, Surface }
import ./simplified { Site }
import ./tree { Tree }

const smoothing_passes = 32

// Far more than a console keeps. Without a limit, every bone around a hole would reach all of it.
const max_influences = 16

pub data Filled {
  details: List<Detail>,
  is_detached: List<Bool>,  // No path of edges leads from the site to one that was known.
}

// `known` has an entry for each site, and those that aren't none are kept as they are.
pub fn from_neighbors(sites: [Site], take known: List<Detail?>) -> Filled {
  require known.size == sites.size
  require known.any(detail => detail is not none)

  var details = known, gaps = List<Size>(), anchors = List<Size>()
  for at, detail in details {
    if detail is none { gaps.push(at) } else { anchors.push(at) }
  }

  spread_inward(sites, anchors, edit details)
  is_detached = details.map(detail => detail is none)
  if is_detached.has(true) { copy_closest(sites, anchors, edit details) }

  // Each ring only saw the one outside it, which leaves a crease where two sides meet.
  gaps.retain(at => not sites[at].neighbors.is_empty())
  for _ in 0..smoothing_passes { average_at(gaps, sites, edit details) }

  var filled = List<Detail>()
  for detail in take details { filled.push(detail else panic("every site has been filled")) }
  Filled { details: filled, is_detached }
}

// Fills one ring of sites at a time, starting next to the anchors.
fn spread_inward(sites: [Site], anchors: [Size], edit details: [Detail?]) {
  var is_reached = details.map(detail => detail is not none), ring = copy anchors
  while not ring.is_empty() {
    var next = List<Size>()
    for at in ring {
      for neighbor in sites[at].neighbors {
        if not replace(edit is_reached[neighbor], true) { next.push(neighbor) }
      }
    }

    average_at(next, sites, edit details)
    ring = next
  }
}

// A loose piece, such as a button, has no neighbors but the anchors that are near it in space.
fn copy_closest(sites: [Site], anchors: [Size], edit details: [Detail?]) {
  points = anchors.map(at => [u32(at); 3])
  positions = sites.map(site => site.position)
  tree = Tree.of(positions, points)
  surface = Surface { tree, positions }
  copies = parallel.filled_by(sites.size, at => {
    if details[at] is not none { return none }
    surface.closest(Query { point: sites[at].position, cone: none }, F64.infinity())
  })

  for at, found in copies {
    if found is some(hit) { details[at] = details[hit.corners[0]] }
  }
}

// Works out all the averages before it stores any, so the order of the sites makes no difference.
fn average_at(targets: [Size], sites: [Site], edit details: [Detail?]) {
  averages = parallel.map(targets, at => average_around(sites[at], sites, details))
  for at, average in take averages { details[targets[at]] = average }
}

// Nearer neighbors count for more. No two sites are in one place, so no distance is 0.
fn average_around(site: Site, sites: [Site], details: [Detail?]) -> Detail {
  var sum = Detail {}, total = 0.0
  for neighbor in site.neighbors {
    detail = details[neighbor] else continue
    closeness = 1.0 / (sites[neighbor].position.to_f64() - site.position.to_f64()).length()
    sum.add(detail, closeness)
    total += closeness
  }

  sum.color /= total
  sum.keep_strongest(max_influences)
  sum
}
