// Gives the vertices in one spot the same weights, so that the mesh can't open there.
import parallel
import ./simplified { Simplified }
import ./transfer { Finished }

// `sources` has, for each site, the vertex whose weights all of its vertices get.
pub fn close(to: Simplified, finished: [Finished], sources: [u32]) -> List<Finished> {
  parallel.filled_by(finished.size, at => {
    source = finished[sources[to.sites[at]]]
    Finished { ..finished[at], skin: source.skin, lost_share: source.lost_share }
  })
}
