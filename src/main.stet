// The command: reads the two meshes, and saves the finished one and the list to inspect.
import cli
import io
import parallel
import system
import ./inspect { Inspection }
import ./original { Original }
import ./output { Output }
import ./pairs { Pair, Pairing }
import ./parts { PartSet }
import ./ply { Invalid }
import ./ply_reader
import ./simplified { Simplified }
import ./skin { BoneLimit }
import ./source { Source }
import ./transfer { Degrees, Distance, Limits, NothingMatched }

// Carries colors and bone weights from a detailed PLY mesh to a simplified one.
data Options {
  original: cli.File,
  simplified: cli.File,
  out: cli.File,              // where to write the finished mesh
  report: cli.File,           // where to write the places to inspect, as CSV
  max_bones: BoneLimit = 4,   // the most bones that may move one vertex
  max_distance: Distance?,    // how far to look (default: 2% of the original's diagonal)
  max_angle: Degrees = 60.0,  // how many degrees a triangle may face away from a vertex
  exclude: List<u32>,         // never transfer from faces with this material_index
  parts: Text?,               // the face property that says which body part a face is in
  pair: List<Text>,           // have part NEW take from the original's part OLD, or from any
  close_seams: Bool,          // give vertices at the same position the same bones and weights
}

Options is cli.Cli {
  original as "ORIGINAL",
  simplified as "SIMPLIFIED",
  out as "-o --out",
  parts as "--parts NAME",
  pair as "--pair NEW:OLD"
}

data Failure { exit_code: u8, message: Text }

// Only these two functions write, and only `run` calls them.
claim never uses files except [files.read, save, save_mesh]
claim never uses save except [run]
claim never uses save_mesh except [run]

// Apart from the help, only the summary is printed.
claim never uses Stdout except [cli.read, cli.report, print_summary]

const no_match = 1
const bad_input = 2
const not_saved = 3

fn invalid(file: cli.File, problem: Invalid) -> Failure {
  Failure { exit_code: bad_input, message: "{file.text()}: {problem.message}" }
}

fn unreadable(problem: io.Error) -> Failure {
  Failure { exit_code: bad_input, message: "{problem}" }
}

fn read_with<T: Owned>(file: cli.File, read: fn(take Source) -> T fails Invalid | io.Error) -> T {
  read(Source.open(file.path())) catch e {
    match e {
      Invalid(problem) => fail invalid(file, problem)
      io.Error(problem) => fail unreadable(problem)
    }
  }
}

// Two names for a file that doesn't exist yet only show as the same if they're spelled alike.
fn refuse_same(first: cli.File, second: cli.File) {
  claim if succeeds { io.is_same_file(first.path(), second.path()) returned false }

  is_same = io.is_same_file(first.path(), second.path()) catch e { fail unreadable(e) }

  if is_same or first.text() == second.text() {
    fail Failure { exit_code: bad_input, message: "{first.text()} would overwrite {second.text()}" }
  }
}

fn pairing_of(options: Options) -> Pairing? {
  given = options.pair.map(text => Pair.parse(text) else fail Failure {
    exit_code: bad_input,
    message: "--pair {text} isn't NEW:OLD or NEW:any, with parts from 0 to 65535",
  })

  if options.parts is some(name) { return Pairing.new(system.raw_name_bytes(name), given) }
  if not given.is_empty() {
    fail Failure { exit_code: bad_input, message: "--pair needs --parts" }
  }

  none
}

fn check_parts(options: Options, pairing: Pairing, from: PartSet, to: PartSet) {
  mismatch = pairing.mismatch(from, to) else return
  (file, message) = match mismatch {
    :no_simplified_part(part) => (options.simplified, "no face has part {part}, which --pair names")
    :no_original_part(part) => (options.original, "no face has part {part}, which --pair names")
    :unpaired(part) =>
      (options.original, "no face has part {part}, so it needs a --pair {part}:OLD")
  }

  fail invalid(file, Invalid { message })
}

fn not_written(problem: io.Error) -> Failure {
  Failure { exit_code: not_saved, message: "{problem}" }
}

fn save(file: cli.File, bytes: [u8]) {
  claim before io.save(path, saved) { identical(path, file.path()) and saved == bytes }
  claim never uses files except [io.save]
  claim if succeeds { io.save returned _ }

  io.save(file.path(), bytes) catch e { fail not_written(e) }
}

// How many pieces of the mesh are encoded at once. The disk works on one batch during the next.
const batch_size = 16

fn save_mesh(file: cli.File, mesh: Output) {
  claim before io.save_with(path) { identical(path, file.path()) }
  claim before save(named, _) { identical(named, file) }
  claim never uses files except [io.save_with, save]

  io.save_with(file.path(), add => {
    for batch in mesh.piece_numbers().chunks(batch_size) {
      for piece in parallel.map(batch, number => mesh.piece(number)) { add(piece) }
    }
  }) catch e {
    if e.reason is not :invalid { fail not_written(e) }

    // A device can only be written whole.
    save(file, mesh.piece_numbers().flat_map(number => mesh.piece(number)))
  }
}

// Returns a line that sums up the result.
fn run(options: Options) -> Text {
  // A file is only written once it's known to be neither input.
  claim before save(file, _) {
    refuse_same(file, options.original) returned _
      and refuse_same(file, options.simplified) returned _
  }

  claim before save_mesh(file, _) {
    refuse_same(file, options.original) returned _
      and refuse_same(file, options.simplified) returned _
  }

  // The original is read with every material to exclude, just as it was given.
  claim before Original.read(_, excluded, _) {
    excluded.size == options.exclude.size
      and every at, material in options.exclude { excluded[at] == material }
  }

  // Seams are closed just when that was asked for.
  claim before transfer.run(_, _, _, closes_seams) { closes_seams == options.close_seams }

  // The mesh has the transfer's results and their flags, and the report on them has been saved.
  claim before save_mesh(_, mesh) {
    any transfer.run(_, to, _, _) returned finished {
      any Inspection.of(_, inspected) returned inspection {
        identical(inspected, finished)
          and identical(mesh.finished, finished)
          and mesh.flags == inspection.flags
          and mesh.slots == options.max_bones
          and any save(file, report) returned _ {
            identical(file, options.report) and report == inspection.csv(to, finished).bytes
          }
      }
    }
  }

  pairing = pairing_of(options)
  refuse_same(options.out, options.original)
  refuse_same(options.out, options.simplified)
  refuse_same(options.out, options.report)
  refuse_same(options.report, options.original)
  refuse_same(options.report, options.simplified)

  materials = options.exclude.map(material => Int(material))
  from = read_with(options.original, bytes => Original.read(bytes, materials, pairing?.property))
  colors = from.stored.layout.colors()

  file = read_with(options.simplified, bytes => ply_reader.read_whole(bytes))
  to = Simplified.from_ply(file, pairing) catch e { fail invalid(options.simplified, e) }
  if pairing is some(given) and to.choices is some(choices) {
    check_parts(options, given, from.parts, choices.parts)
  }

  limits = Limits {
    bones: options.max_bones,
    distance: options.max_distance,
    degrees: options.max_angle,
  }

  finished = transfer.run(from, to, limits, options.close_seams) catch e {
    match e {
      io.Error(problem) => fail unreadable(problem)
      NothingMatched(nothing) => fail Failure {
        exit_code: no_match,
        message: "no vertex is within {F32(nothing.reach)} of a compatible surface. "
          + "Do the meshes have the same pose, scale and winding?",
      }
    }
  }

  inspection = Inspection.of(to, finished)

  // The report comes first, so that a new mesh never stands beside an old list.
  save(options.report, inspection.csv(to, finished))
  refuse_same(options.out, options.report)
  save_mesh(options.out, Output.new(file, finished, inspection.flags, limits.bones, colors))

  filled = inspection.count_with(inspect.filled_bit)
  places = inspection.place_count().with_noun("place", "places")
  "{finished.size - filled} direct, {filled} filled in, {places} to inspect"
}

const stdout: Path = "/dev/stdout"

fn print_summary(out: cli.File, report: cli.File, summary: Str) {
  // It never goes into the mesh or the report.
  claim before Console.print(_) {
    io.is_same_file(out.path(), stdout) returned false
      and io.is_same_file(report.path(), stdout) returned false
  }

  if may_be_stdout(out) or may_be_stdout(report) {
    io.print_error(summary)
  } else {
    Console.print(summary)
  }
}

inline fn may_be_stdout(file: cli.File) -> Bool {
  io.is_same_file(file.path(), stdout) catch _ { true }
}

pub fn main() -> u8 {
  options = cli.read<Options>("mesh-transfer") catch e { return cli.report(e) }
  summary = run(options) catch e {
    return io.report(e.exit_code, "mesh-transfer: {system.unquoted_line(e.message)}")
  }

  print_summary(options.out, options.report, summary)
  0
}
