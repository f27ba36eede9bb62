// The bone weights of one finished vertex, as the console stores them.

pub const full_weight = 255

// The most bones that may move one vertex.
pub type BoneLimit = Int where 1 <= it <= 8

// How strongly a bone moves a vertex. Only the ratios between a vertex's strengths matter.
pub type Strength = Int where 1 <= it <= 1 << 32
pub data Pull { bone: u16, strength: Strength }

pub data Weight { bone: u16, amount: u8 }

pub type Skin { pub readonly weights: List<Weight> }
  claim @weights.sum(weight => weight.amount) == 255
  claim every weight in @weights { weight.amount > 0 }

// Keeps the strongest bones that the limit allows, and shares 255 among them, strongest first.
// `pulls` should name each bone once.
pub fn Skin.of(pulls: [Pull], limit: BoneLimit) -> Skin {
  require pulls.size > 0
  claim result.weights.size <= limit

  // No bone moves the vertex unless it was asked to.
  claim every weight in result.weights {
    any pull in pulls { pull.bone == weight.bone }
  }

  kept = strongest(pulls, limit)
  amounts = apportion(kept)
  var weights = List<Weight>()
  for at, amount in amounts {
    invariant weights.sum(weight => weight.amount) == amounts[..at].sum()

    if amount > 0 {
      weights.push(Weight { bone: kept[at].bone, amount: u8(amount) })
    }
  }

  Skin { weights }
}

// Ties go to the lower bone, so that the order of `pulls` makes no difference.
fn strongest(pulls: [Pull], limit: BoneLimit) -> List<Pull> {
  claim result.size == min(pulls.size, limit)
  claim every pull in result { pulls.has(pull) }

  var kept = pulls.sorted_by(pull => (-pull.strength, pull.bone))
  kept.truncate(limit)
  kept
}

// Rounds each exact share of 255 down, and gives what's left to the largest remainders.
fn apportion(pulls: [Pull]) -> List<Int> {
  require 1 <= pulls.size <= 8
  claim result.size == pulls.size
  claim result.sum() == 255
  claim every amount in result { 0 <= amount <= 255 }

  total = pulls.sum(pull => pull.strength)
  var amounts = List<Int>(), remainders = List<Int>(), given = 0
  for at, pull in pulls {
    invariant given == amounts.sum()
    invariant given * total <= full_weight * pulls[..at].sum(each => each.strength)

    exact = full_weight * pull.strength
    amounts.push(exact / total)
    remainders.push(exact % total)
    given += exact / total
  }

  while given < full_weight {
    invariant given == amounts.sum() and given <= full_weight

    at = remainders.find_max_by(remainder => remainder) else panic("there's at least one bone")
    amounts[at] += 1
    remainders[at] -= total
    given += 1
  }

  amounts
}
