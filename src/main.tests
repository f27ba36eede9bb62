// The example arm, and the command's options and files. Each other subject has a file in command/.
import server/scenarios { CommandResult, check_all_or_nothing, read_file, run_command, write_file }
import ./command/originals { one_triangle }
import ./command/tool { csv_header, refusal, transfer_with, with_tool, written }
import ./samples { placed }

const arm: [u8] = embed "../examples/arm.ply"
const simple_arm: [u8] = embed "../examples/arm_simple.ply"
const command = "arm.ply simple.ply -o out.ply --report list.csv"

fn with_arms(scene: fn()) {
  with_tool([("arm.ply", arm), ("simple.ply", simple_arm)], scene)
}

test "the arm gets its detail, and the vertex that sticks out is listed" with scenarios {
  with_arms(() => {
    expect run_command("{command} --exclude 1")
      == CommandResult { stdout: "15 direct, 1 filled in, 1 place to inspect\n" }
    expect written("list.csv") == "{csv_header}1,6,4.5,-1.5,-1.5,filled,too_far,0.0,no\n"

    // Halfway from 25% to 50% of bone 2 is 95.6 of 255, and the sleeve is fading into the skin.
    expect written("out.ply").contains("\n4.5 1 1 0.45 0 135 130 175 255 1 159 2 96 0 0 0 0 0\n")
    expect written("out.ply").contains("\n7 1 1.1 0.7 0 230 180 150 255 2 223 1 32 0 0 0 0 0\n")
    expect written("out.ply").ends_with("\n4 11 8 12 15\n")
  })
}

test "the shield takes the vertices that touch it, unless it's excluded" with scenarios {
  with_arms(() => {
    expect run_command(command).exit_code == 0
    expect written("out.ply").contains("\n7 1 1.1 0.7 0 90 90 90 255 9 255 0 0 0 0 0 0 0\n")
  })
}

test "each limit takes effect" with scenarios {
  with_arms(() => {
    expect run_command("{command} --exclude 1 --max-distance 1").stdout
      == "16 direct, 0 filled in, 0 places to inspect\n"
    expect written("list.csv") == csv_header

    expect run_command("{command} --exclude 1 --max-bones 1").exit_code == 0
    expect written("out.ply").contains("\n4.5 1 1 0.45 0 135 130 175 255 1 255 4\n")
    expect written("list.csv").contains("\n1,4,4.5,1,1,direct,,37.5,no\n")

    // Each vertex is on a corner of the square arm, about 45 degrees from both sides.
    expect run_command("{command} --max-angle 20 --max-distance 0.5") == refusal(
      1,
      "no vertex is within 0.5 of a compatible surface. "
        + "Do the meshes have the same pose, scale and winding?",
    )
  })
}

test "a finished mesh can go through again, and comes out the same" with scenarios {
  with_arms(() => {
    expect run_command(command).exit_code == 0
    expect run_command("arm.ply out.ply -o again.ply --report list.csv").exit_code == 0
    expect written("again.ply") == written("out.ply")
  })
}

test "the help gives --close-seams, which takes no value" with scenarios {
  with_arms(() => {
    expect run_command("--help").stdout.contains("\n  --close-seams  ")
    expect run_command("--close-seams {command}").exit_code == 0
  })
}

test "bad input is refused, and nothing is written" with scenarios {
  with_arms(() => {
    write_file("notes.txt", "hello")
    outputs = "-o out.ply --report list.csv"
    expect run_command("arm.ply x {outputs}") == refusal(2, "\"x\": no such file or folder")
    expect run_command("arm.ply notes.txt {outputs}")
      == refusal(2, "notes.txt: it isn't a PLY file")
    expect run_command("simple.ply arm.ply {outputs}")
      == refusal(2, "simple.ply: there's no vertex property bone0")
    write_file("flat.ply", simple_arm.replace("float z", "float w"))
    expect run_command("arm.ply flat.ply {outputs}")
      == refusal(2, "flat.ply: there's no vertex property z")
    expect run_command("{command} --exclude 4") == refusal(2, "arm.ply: no face has material 4")
    for option in ["bones 0", "bones 9", "angle 0", "angle 91", "distance 0", "distance nan"] {
      expect run_command("{command} --max-{option}").exit_code == 2
    }

    expect read_file("out.ply") is none and read_file("list.csv") is none
  })
}

test "a mesh that's wound the other way matches nowhere, and nothing is written" with scenarios {
  with_tool(() => {
    result = transfer_with(one_triangle, samples.text(placed, "1 1 0, 2 1 0, 1 2 0", "0 2 1"), "")
    expect result.exit_code == 1 and result.stdout == "" and result.stderr.contains("winding")
    expect read_file("out.ply") is none and read_file("list.csv") is none
  })
}

test "an output never overwrites an input or the other output" with scenarios {
  with_arms(() => {
    for (out, report, message) in [
      ("./arm.ply", "list.csv", "./arm.ply would overwrite arm.ply"),
      ("simple.ply", "list.csv", "simple.ply would overwrite simple.ply"),
      ("out.ply", "arm.ply", "arm.ply would overwrite arm.ply"),
      ("out.ply", "./simple.ply", "./simple.ply would overwrite simple.ply"),
      ("out.ply", "out.ply", "out.ply would overwrite out.ply"),
      ("./both", "both", "./both would overwrite both"),
    ] {
      expect run_command("arm.ply simple.ply -o {out} --report {report}") == refusal(2, message)
    }

    expect written("arm.ply").bytes == arm and written("simple.ply").bytes == simple_arm
  })
}

test "nothing is written if an output is an input by another name" with scenarios {
  with_arms(() => {
    expect run_command("arm.ply simple.ply --out ./simple.ply --report list.csv")
      == refusal(2, "./simple.ply would overwrite simple.ply")
    expect written("simple.ply").bytes == simple_arm and read_file("list.csv") is none
  })
}

test "there's no new mesh if its list can't be saved" with scenarios {
  with_arms(() => {
    expect run_command("arm.ply simple.ply -o out.ply --report nowhere/list.csv").exit_code == 3
    expect read_file("out.ply") is none
  })
}

// The list is saved by itself, just before the mesh.
test "whatever fails, the mesh is the old one or the new one" with scenarios {
  with_arms(() => {
    write_file("out.ply", "old")
    check_all_or_nothing(command, ignored_files: ["list.csv"])
  })
}
