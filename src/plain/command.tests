// The whole command, written plainly. This folder shares only the PLY types, and one triangle's
// normal, facing and closest point, with the program. It's kept so that tests can compare the two
// byte for byte.
import ./meshes { Original, Simplified }
import ./outputs { Inspection }
import ./parts { Pairing }
import ./reader
import ./transfer { Limits }
import ./writer

pub type Outcome =
  | written(mesh: List<u8>, report: Text)
  | bad_original(Text)
  | bad_simplified(Text)
  | nothing_matched

pub fn run(
  original: [u8],
  simplified: [u8],
  excluded: [Int],
  limits: Limits,
  pairing: Pairing?,
  closes_seams: Bool,
) -> Outcome {
  (property, pairs) = (pairing?.property, pairing?.pairs else [])
  original_file = reader.parse(original) catch e { return :bad_original(e.message) }
  from = Original.from_ply(original_file, excluded, property) catch e {
    return :bad_original(e.message)
  }

  var file = reader.parse(simplified) catch e { return :bad_simplified(e.message) }
  to = Simplified.from_ply(file, property) catch e { return :bad_simplified(e.message) }
  match parts.missing(pairs, from.face_parts, to.face_parts) {
    some(:from_original(message)) => return :bad_original(message)
    some(:from_simplified(message)) => return :bad_simplified(message)
    none => {}
  }

  finished = transfer.run(from, to, limits, pairing, closes_seams) catch _ {
    return :nothing_matched
  }

  inspection = Inspection.of(to, finished)
  edit vertices = file.element("vertex") catch _ { panic("the vertices have been read") }
  outputs.add_detail(edit vertices, finished, inspection.flags, limits.bones, from.colors())
  :written(writer.encode(file), inspection.csv(to, finished))
}
