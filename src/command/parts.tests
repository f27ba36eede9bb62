// Keeping each body part to its own surface, with --parts and --pair.
import server/scenarios { read_file }
import /src/samples { aimed, colored, material, placed, skinned }
import ./originals { layers, three_parts }
import ./tool {
  check_finished, csv_header, one_bone, refusal, rgba, summary_of, transfer_with, two_bones,
  with_tool, written,
}

const legs: [u8] = embed "../../examples/legs.ply"
const simple_legs: [u8] = embed "../../examples/legs_simple.ply"

// A square whose first half has the value 1.
fn halved_square(property: Str, second: Str) -> Text {
  samples.text(placed, "1 1 0, 2 1 0, 1 2 0, 2 2 0", "0 1 2: 1, 1 3 2: {second}", property)
}

test "the corner that strays gets the other leg's bone, unless it keeps to its part"
    with scenarios {
  (options, bone) = each(("", 2), ("--parts limb --pair 5:2", 1))
  with_tool(() => {
    expect summary_of(legs, simple_legs, options) == "6 direct, 0 filled in, 0 places to inspect\n"
    expect written("out.ply").contains("\n0.08 7 0 {bone} 255 ")
  })
}

test "each part takes from its own number, though the other is nearer" with scenarios {
  original = samples.text(
    "{colored}, ushort bone0, float weight0",
    "0 0 0 200 0 0 10 1, 8 0 0 40 0 0 11 1, 0 8 0 200 0 0 10 1,"
      + "0 0 1 0 0 200 20 1, 8 0 1 0 0 40 21 1, 0 8 1 0 0 200 20 1",
    "0 1 2: 1, 3 4 5: 2",
    "uchar part",
  )

  simplified = samples.text(
    placed,
    "1 1 0.75, 2 1 0.75, 1 2 0.75, 1 1 0.25, 2 1 0.25, 1 2 0.25",
    "0 1 2: 1, 3 4 5: 2",
    "int part",
  )

  with_tool(() => {
    options = "--max-bones 2 --max-distance 2 --parts part"
    expect summary_of(original, simplified, options).starts_with("6 direct")
    check_finished(
      simplified,
      "{rgba}, {two_bones}",
      "180 0 0 255 10 223 11 32 0, 160 0 0 255 10 191 11 64 0, 180 0 0 255 10 223 11 32 0,"
        + "0 0 180 255 20 223 21 32 0, 0 0 160 255 20 191 21 64 0, 0 0 180 255 20 223 21 32 0",
    )
  })
}

test "a part that has pairs takes only from those" with scenarios {
  simplified = samples.text(
    aimed,
    "1 1 0.25 0 0 1, 2 1 0.75 0 0 1, 1 2 2 0 0 1,"
      + "3 1 0 0 0 1, 4 1 1 0 0 1, 3 2 2 0 0 1,"
      + "1 3 2 0 0 1, 2 3 2 0 0 1, 1 4 2 0 0 1",
    "0 1 2: 3, 3 4 5: 65535, 6 7 8: 1",
    "ushort part",
  )

  with_tool(() => {
    options = "--max-bones 1 --max-distance 3 --parts part "
      + "--pair 3:1 --pair 3:2 --pair 65535:any --pair 65535:1 --pair 3:1"
    expect summary_of(three_parts, simplified, options).starts_with("9 direct")
    check_finished(
      simplified,
      one_bone,
      "10 255 0, 20 255 0, 20 255 0," + "10 255 0, 20 255 0, 30 255 0," + "10 255 0,".repeat(3),
    )
  })
}

test "a vertex may take from what any face at its position does" with scenarios {
  simplified = samples.text(
    aimed,
    "1 1 1.75 0 0 1, 2 1 1.75 0 0 1, 1 2 1.75 0 0 1, 2 2 0.25 0 0 1,"
      + "1 2 1.75 0 0 1, 3 3 1.75 0 0 1, 4 1 1.75 0 0 1",
    "0 1 2: 1, 1 3 4: 2, 0 6 6: 1",
    "float part",
  )

  with_tool(() => {
    options = "--max-bones 1 --max-distance 3 --parts part"
    expect summary_of(three_parts, simplified, options).starts_with("7 direct")
    check_finished(
      simplified,
      one_bone,
      "10 255 0, 20 255 0, 20 255 0, 20 255 0, 20 255 0, 30 255 0, 10 255 0",
    )
  })
}

test "the report says when the closest surface is another part's" with scenarios {
  original = samples.text(
    skinned,
    layers([(0.0, 10), (8.0, 70), (12.0, 20), (16.0, 11), (24.0, 21), (32.0, 71)]),
    "0 1 2: 0 1, 3 4 5: 7 1, 6 7 8: 0 2, 9 11 10: 0 1, 12 14 13: 0 2, 15 16 17: 7 2",
    "uchar material_index, uchar group",
  )

  simplified = samples.text(
    aimed,
    "1.5 1.5 0 0 0 1, 2.5 1.5 8 0 0 1, 1.5 1.5 10 0 0 1, 2.5 1.5 12 0 0 1, 1.5 1.5 14 0 0 1,"
      + "2.5 1.5 16 0 0 1, 1.5 1.5 24 0 0 1, 2.5 1.5 32 0 0 1, 1.5 1.5 40 0 0 1",
    "0 1 2: 1, 1 2 3: 1, 2 3 4: 1, 3 4 5: 1, 4 5 6: 1, 5 6 7: 1, 6 7 8: 1",
    "uchar group",
  )

  with_tool(() => {
    expect summary_of(original, simplified, "--max-distance 3 --parts group --exclude 7")
      .contains("8 filled in")
    expect written("list.csv") == csv_header + """
      1,1,2.5,1.5,8,filled,excluded,0.0,no
      1,2,1.5,1.5,10,filled,excluded,0.0,no
      1,3,2.5,1.5,12,filled,other_part,0.0,no
      1,4,1.5,1.5,14,filled,other_part,0.0,no
      1,5,2.5,1.5,16,filled,faces_away,0.0,no
      1,6,1.5,1.5,24,filled,other_part,0.0,no
      1,7,2.5,1.5,32,filled,excluded,0.0,no
      1,8,1.5,1.5,40,filled,too_far,0.0,no

      """
  })
}

test "a part that's all excluded is there, and is filled in across its borders" with scenarios {
  original = samples.text(
    skinned,
    layers([(0.0, 10), (1.0, 20), (0.5, 70)]),
    "0 1 2: 1, 3 4 5: 2, 6 7 8: 7",
    material,
  )

  simplified = samples.text(
    placed,
    "2 1 0.5, 3 1 0.5, 2 2 0.5, 4 3 0.5, 4 4 0.5, 3 4 0.5, 2 3 0.5",
    "0 1 2: 1, 3 4 5: 2, 2 3 6: 7",
    material,
  )

  pair = each("", "--pair 7:7")
  with_tool(() => {
    options = "--max-bones 2 --max-distance 2 --parts material_index --exclude 7 {pair}"
    expect summary_of(original, simplified, options).contains("1 filled in")
    check_finished(
      simplified,
      two_bones,
      "10 255 0 0 0,".repeat(3) + "20 255 0 0 0,".repeat(3) + "10 170 20 85 1",
    )
  })
}

test "parts that don't fit are refused by name, and nothing is written" with scenarios {
  (second, options, message) = each(
    ("412", "--parts part", "old.ply: no face has part 412, so it needs a --pair 412:OLD"),
    (
      "2",
      "--parts part --pair 2:1 --pair 2:413",
      "old.ply: no face has part 413, which --pair names",
    ),
    ("2", "--parts part --pair 3:any", "new.ply: no face has part 3, which --pair names"),
    ("2", "--pair 2:1", "--pair needs --parts"),
    ("2", "--parts part --pair 2", "--pair 2 isn't NEW:OLD or NEW:any, with parts from 0 to 65535"),
    ("2", "--parts limb", "old.ply: there's no face property limb"),
    ("2", "--parts vertex_indices", "old.ply: face property vertex_indices is a list"),
    ("65536", "--parts part", "new.ply: face 1: part has to be a whole number from 0 to 65535"),
  )

  with_tool(() => {
    expect transfer_with(three_parts, halved_square("int part", second), options)
      == refusal(2, message)
    expect read_file("out.ply") is none and read_file("list.csv") is none
  })
}

test "the simplified mesh needs the property too, and not as a list" with scenarios {
  with_tool(() => {
    expect transfer_with(three_parts, halved_square("int limb", "2"), "--parts part")
      == refusal(2, "new.ply: there's no face property part")
    listed = samples.text(placed, "1 1 0, 2 1 0, 1 2 0", "0 1 2: 1 1", "int part")
      .replace("int part", "list uchar int part")
    expect transfer_with(three_parts, listed, "--parts part")
      == refusal(2, "new.ply: face property part is a list")
  })
}

test "a face's bad corner is reported before an earlier face's bad part" with scenarios {
  corners = "0 0 0 1 1, 10 0 0 1 1, 0 10 0 1 1"
  original = samples.text(skinned, corners, "0 1 2: -1, 0 1 741: 1", "int limb")
  simplified = samples.text(placed, "1 1 0, 2 1 0, 1 2 0", "0 1 2: 1", "int limb")
  with_tool(() => {
    expect transfer_with(original, simplified, "--parts limb")
      == refusal(2, "old.ply: face 1 uses vertex 741, which doesn't exist")
    expect read_file("out.ply") is none and read_file("list.csv") is none
  })
}

test "it exits with 1 if only other parts are in reach" with scenarios {
  with_tool(() => {
    options = "--max-distance 0.5 --parts part"
    expect transfer_with(
      three_parts,
      halved_square("int part", "1"),
      "{options} --pair 1:2",
    ).exit_code == 1
    expect transfer_with(three_parts, halved_square("int part", "1"), options).exit_code == 0
  })
}
