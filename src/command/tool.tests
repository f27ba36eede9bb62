// Runs the real main on a simulated machine, for main.tests and the tests in this folder.
import server/scenarios { CommandResult, read_file, run_command, write_file }
import /src/main
import /src/samples

pub const csv_header = "place,vertex,x,y,z,origin,doubt,lost_percent,seam\n"

// Properties that a finished mesh gains.
pub const rgba = "uchar red green blue alpha"
pub const one_bone = "ushort bone0, uchar weight0 inspect"
pub const two_bones = "ushort bone0, uchar weight0, ushort bone1, uchar weight1 inspect"

// The disk starts with `files`.
pub fn with_tool(files: [(Str, [u8])] = [], scene: fn()) {
  scenarios.run(main.main, autostart: false, files: files, scene)
}

pub fn written(path: Str) -> Text { read_file(path) else panic("{path} wasn't written") }

pub fn refusal(exit_code: u8, message: Str) -> CommandResult {
  CommandResult { exit_code, stderr: "mesh-transfer: {message}\n" }
}

// Saves the meshes as old.ply and new.ply, and has the outputs go to out.ply and list.csv.
pub fn transfer_with(original: [u8], simplified: [u8], options: Str) -> CommandResult {
  write_file("old.ply", original)
  write_file("new.ply", simplified)
  run_command("old.ply new.ply -o out.ply --report list.csv {options}")
}

// The same for a run that has to succeed. Returns the line that sums it up.
pub fn summary_of(original: [u8], simplified: [u8], options: Str) -> Text {
  result = transfer_with(original, simplified, options)
  expect result.exit_code == 0
  result.stdout
}

// The finished mesh has to be `simplified` with the properties in `added`, and nothing else
// changed. `values` has a row of them for each vertex.
pub fn check_finished(simplified: Str, added: Str, values: Str) {
  expect written("out.ply") == samples.extended(simplified, added, values)
}
