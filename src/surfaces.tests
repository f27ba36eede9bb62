// Builds surfaces for the tests to search.
import ./facets { Facets }
import ./leaves { Leaves }
import ./parts { Part }
import ./points { Points }
import ./search { Surface }
import ./tree { Tree }
import ./triangle { Corners, Position }

pub fn points_of(positions: [Position]) -> Points {
  Points.made_by(positions.size, at => positions[at])
}

// Owns what a `Surface` borrows.
pub data Built { tree: Tree, positions: Points }

pub fn Built.surface(self) -> Surface { Surface { tree: @tree, positions: @positions } }

// `parts` has one for each triangle, or none if they're all 0.
pub fn build(positions: [Position], triangles: [Corners], parts: [Part] = []) -> Built {
  points = points_of(positions)
  Built {
    tree: Tree.new(points, Leaves.of(points, Facets.of(triangles, parts))),
    positions: points,
  }
}
