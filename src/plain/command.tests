// The whole command, written plainly. This folder shares only the PLY types, and one triangle's
// normal, facing and closest point, with the program. It's kept so that tests can compare the two
// byte for byte.
import ./meshes { Original, Simplified }
import ./outputs { Inspection }
import ./reader
import ./transfer { Limits }
import ./writer

pub type Outcome =
  | written(mesh: List<u8>, report: Text)
  | bad_original(Text)
  | bad_simplified(Text)
  | nothing_matched

pub fn run(original: [u8], simplified: [u8], excluded: [Int], limits: Limits) -> Outcome {
  original_file = reader.parse(original) catch e { return :bad_original(e.message) }
  from = Original.from_ply(original_file, excluded) catch e { return :bad_original(e.message) }
  var file = reader.parse(simplified) catch e { return :bad_simplified(e.message) }
  to = Simplified.from_ply(file) catch e { return :bad_simplified(e.message) }
  finished = transfer.run(from, to, limits) catch _ { return :nothing_matched }

  inspection = Inspection.of(to, finished)
  edit vertices = file.element("vertex") catch _ { panic("the vertices have been read") }
  outputs.add_detail(edit vertices, finished, inspection.flags, limits.bones, from.colors())
  :written(writer.encode(file), inspection.csv(to, finished))
}
