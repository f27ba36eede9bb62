import vectors { vec4 }
import ./skin { Weight }

fn detail_of(red: F64, shares: [(u16, F64)]) -> Detail {
  influences = shares.map(((bone, share)) => Influence { bone, share })
  Detail { color: vec4(red, 0.0, 255.0, 255.0), influences }
}

fn Detail.limited(self, limit: BoneLimit) -> Skin {
  var pulls = List<Pull>()
  @skin(limit, edit pulls)
}

test "a blend matches up bones by number, and not by position" {
  var mixer = Mixer.new(10), blend = detail_of(127.5, [(2, 1.0)])
  given = detail_of(0.0, [(7, 0.25), (3, 0.25), (3, 0.375), (9, 0.125), (1, 0.0), (9, -1e-17)])

  // The second time shows that the first left nothing behind.
  for _ in 0..2 {
    mixer.add(given.influences.size, at => given.influences[at])
    mixer.empty_into(edit blend)
    expect blend == detail_of(127.5, [(7, 0.25), (3, 0.625), (9, 0.125)])
  }

  expect blend.rounded_color() == [128, 0, 255, 255]

  finished = blend.limited(2)
  expect finished.weights() == [Weight { bone: 3, amount: 182 }, Weight { bone: 7, amount: 73 }]
  expect blend.share_lost_in(finished) == 0.125
}

test "rounding is `round`, on and beside each half" {
  for below in [0, 1, 2, 127, 254, whole - 1] {
    half = F64(below) + 0.5
    for number in [half.nextafter(0.0), half, half.nextafter(F64.infinity())] {
      expect rounded(number, whole) == number.round().to_int()
    }
  }
}

test "weights that already total 255 come through unchanged" {
  for first in 128..255 {
    rest = 255 - first
    finished = detail_of(0.0, [(0, F64(first) / 255.0), (1, F64(rest) / 255.0)]).limited(4)
    expect finished.weights().map(weight => Int(weight.amount)) == [first, rest]
  }
}

test "a vanishing share is dropped" {
  expect detail_of(0.0, [(0, 1e-40), (1, 1.0)]).limited(4).weights()
    == [Weight { bone: 1, amount: 255 }]
}
