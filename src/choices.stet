// Which of the original's parts each site of the simplified mesh may take from.
import parallel
import ./mesh
import ./pairs { Pairing }
import ./parts { Choice, Part, PartSet }
import ./ply { Blocks }

// Sites that the same parts meet at share one set, since pairs can make it very large.
pub type Choices {
  pub readonly parts: PartSet,  // Those that the simplified mesh's faces have.
  numbers: List<u32>,           // Where each site's set is among `sets`.
  sets: List<PartSet?>,         // A none stands for every part.
}

pub inline fn Choices.at(self, site: u32) -> Choice {
  if @sets[@numbers[site]] is some(set) { :only(set) } else { :all }
}

// `sites` has one for each of the file's vertices, and its faces' corners have been checked.
pub fn Choices.read(file: Blocks, sites: [u32], pairing: Pairing) -> Choices {
  touches = touches_in(file, sites, pairing.property)

  // A site that no face touches keeps number 0, and may take from every part.
  var numbers = List.filled(sites.size, u32(0)), meetings = Map<List<Part>, u32>()
  var own = List<Part>()
  for at, Touch { site, part } in touches {
    own.push(part)
    if touches.get(at + 1)?.site == site { continue }
    numbers[site] = meetings.get_or_insert(own, u32(meetings.size + 1))
    own.clear()
  }

  var sets: List<PartSet?> = [none]
  sets.append(parallel.map(meetings.keys(), meeting => pairing.sources(meeting)))
  Choices { parts: PartSet.of(touches.map(touch => touch.part)), numbers, sets }
}

// A face of this part has a corner at this site.
data Touch { site: u32, part: Part }

// Each one once, in order.
fn touches_in(file: Blocks, sites: [u32], property: [u8]) -> List<Touch> {
  faces = file.header.element("face")
  (indices, column) = (mesh.indices_column(faces), faces.place_of(property))
  var touches = parallel
    .map(file.of("face"), block => {
      found = mesh.parts_in(block.rows.columns[column]) catch e {
        fail e.invalid("face", block.first_row)
      }

      corners = block.rows.columns[indices]
      var own = List<Touch>()
      for face, part in found {
        (start, end) = corners.span(face)
        for at in start..end {
          vertex = corners.item(at).to_int() else panic("an integer is finite")
          own.push(Touch { site: sites[vertex], part })
        }
      }

      own
    })
    .flatten()

  parallel.sort_by_int(edit touches, touch => (Int(touch.site) << 16) + touch.part)
  touches.dedup()
  touches
}
