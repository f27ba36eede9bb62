// Gives the strengths to bones 0, 1, 2 and so on.
fn pulls_of(strengths: [Strength]) -> List<Pull> {
  List.filled_by(strengths.size, at => Pull { bone: u16(at), strength: strengths[at] })
}

fn weights_of(strengths: [Strength], limit: BoneLimit) -> Text {
  Skin.of(pulls_of(strengths), limit).weights().map(each => "{each.bone}:{each.amount}").join(" ")
}

test weights_of {
  [7], 4                => "0:255"
  [1, 1], 4             => "0:128 1:127"
  [1, 1, 1, 1], 4       => "0:64 1:64 2:64 3:63"
  [1, 1, 1, 1], 3       => "0:85 1:85 2:85"
  [5, 200, 50], 4       => "1:200 2:50 0:5"
  [10, 30, 60], 2       => "2:170 1:85"
  [10, 30, 60], 1       => "2:255"
  [1, 4_294_967_296], 4 => "1:255"
}

type Strengths = List<Strength> where 1 <= it.size <= 24

test "the strongest bones are kept, each within 1 of its exact share" (
  strengths: Strengths,
  limit: BoneLimit,
) {
  pulls = pulls_of(strengths)
  kept = pulls.filter(pull => {
    stronger = pulls.count(other => (other.strength, pull.bone) > (pull.strength, other.bone))
    stronger < limit
  })

  total = kept.sum(pull => pull.strength)
  weights = Skin.of(pulls, limit).weights()
  expect weights.all(weight => kept.any(pull => pull.bone == weight.bone))
  expect Set.of(weights.map(weight => weight.bone)).size == weights.size
  expect weights.map(weight => weight.amount).reversed().is_sorted()
  for pull in kept {
    amount = weights.filter(weight => weight.bone == pull.bone).sum(weight => Int(weight.amount))
    expect (amount * total - 255 * pull.strength).abs() < total
  }
}

test "the order of the bones makes no difference" (strengths: Strengths, limit: BoneLimit) {
  pulls = pulls_of(strengths)
  expect Skin.of(pulls, limit) == Skin.of(pulls.reversed(), limit)
}
