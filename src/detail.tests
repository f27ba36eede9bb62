import vectors { vec4 }
import ./skin { Weight }

fn detail_of(red: F64, shares: [(u16, F64)]) -> Detail {
  var detail = Detail { color: vec4(red, 0.0, 255.0, 255.0) }
  for (bone, share) in shares { detail.add_bone(bone, share) }
  detail
}

test "a blend matches up bones by number, and not by position" {
  var blend = Detail {}
  blend.add(detail_of(0.0, [(7, 0.5), (3, 0.5)]), 0.5)
  blend.add(detail_of(255.0, [(3, 0.75), (9, 0.25)]), 0.5)
  blend.add(detail_of(90.0, [(1, 1.0)]), 0.0)
  expect blend == detail_of(127.5, [(7, 0.25), (3, 0.625), (9, 0.125)])
  expect blend.rounded_color() == [128, 0, 255, 255]

  finished = blend.skin(2)
  expect finished.weights == [Weight { bone: 3, amount: 182 }, Weight { bone: 7, amount: 73 }]
  expect blend.share_lost_in(finished) == 0.125
}

test "weights that already total 255 come through unchanged" {
  for first in 128..255 {
    rest = 255 - first
    finished = detail_of(0.0, [(0, F64(first) / 255.0), (1, F64(rest) / 255.0)]).skin(4)
    expect finished.weights.map(weight => Int(weight.amount)) == [first, rest]
  }
}

test "a vanishing share is dropped" {
  expect detail_of(0.0, [(0, 1e-40), (1, 1.0)]).skin(4).weights == [Weight { bone: 1, amount: 255 }]
}
