import random
import ./samples
import ./scenes
import ./skin { Pull, Skin }

// The properties of a vertex that had stale detail, after it's given two bones.
fn properties_with(slots: BoneLimit, colors: Colors) -> Text {
  properties = "float x, uchar red, float s, int bone7, float weight7 inspect, int boneless"
  var file = samples.parse(samples.text(properties, "1 2 0.5 3 4 5 6", ""))
  skin = Skin.of([Pull { bone: 300, strength: 4 }, Pull { bone: 2, strength: 1 }], slots)
  vertex = Finished { origin: :filled(:too_far), color: [10, 20, 30, 40], skin, lost_share: 0.0 }
  add_detail(edit file.element("vertex"), [vertex], [1], slots, colors)
  file.element("vertex").columns
    .map(column => "{column.name.utf8_lossy()}={column.item(0)}")
    .join(" ")
}

test "stale detail is replaced, and spare slots are zeros" {
  expect properties_with(3, :rgba)
    == "x=1 s=0.5 boneless=6 red=10 green=20 blue=30 alpha=40 "
      + "bone0=300 weight0=204 bone1=2 weight1=51 bone2=0 weight2=0 inspect=1"
}

test "a vertex keeps its color if the original has none" {
  expect properties_with(1, :absent) == "x=1 red=2 s=0.5 boneless=6 bone0=300 weight0=255 inspect=1"
}

test "a vertex's own alpha is kept once, and stays where it is if the original has no colors" {
  for (colors, names) in [
    (Colors.absent, "alpha x bone0 weight0 inspect"),
    (:rgb, "x red green blue alpha bone0 weight0 inspect"),
  ] {
    var file = samples.parse(samples.text("double alpha, float x", "", ""))
    edit vertices = file.element("vertex")
    add_detail(edit vertices, [], [], 1, colors)
    expect vertices.columns.map(column => column.name.utf8_lossy()).join(" ") == names
    expect vertices.required("alpha").kind is :float64
  }
}

test "it makes no difference where the output is cut into blocks" (seed: u32, colors: Colors) {
  var rng = random.new(seed)
  bytes = scenes.generate(edit rng, 4).simplified
  count = samples.parse(bytes).element("vertex").rows
  finished = List.filled_by(count, at => Finished {
    origin: :direct(0.0),
    color: [u8.wrap(at); 4],
    skin: Skin.of([Pull { bone: u16(at), strength: 1 }], 2),
    lost_share: 0.0,
  })

  flags = rng.bytes(count)
  encoded = [rng.between(1, 900), 1 << 20].map(block_size => {
    file = samples.blocks(bytes, block_size)
    output = Output.new(file, finished, flags, 2, colors)
    output.piece_numbers().flat_map(number => output.piece(number))
  })

  expect encoded[0] == encoded[1]
}
