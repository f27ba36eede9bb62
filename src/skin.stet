// The bone weights of one finished vertex, as the console stores them.

pub const full_weight = 255

// The most bones that may move one vertex.
pub type BoneLimit = Int where 1 <= it <= 8

// How strongly a bone moves a vertex. Only the ratios between a vertex's strengths matter.
pub type Strength = Int where 1 <= it <= 1 << 32
pub data Pull { bone: u16, strength: Strength }

pub data Weight { bone: u16, amount: u8 }

// What a vertex with fewer bones than the limit has in its other slots.
pub const unused = Weight { bone: 0, amount: 0 }

const most_bones = 8

pub type Skin { slots: [Weight; most_bones], pub readonly count: u8 } where count <= most_bones
  claim @weights().sum(weight => weight.amount) == 255
  claim every weight in @weights() { weight.amount > 0 }

pub inline fn Skin.weights(self) -> [Weight] { @slots[..@count] }

// Keeps the strongest bones that the limit allows, and shares 255 among them, strongest first.
// `pulls` should name each bone once.
pub fn Skin.of(pulls: [Pull], limit: BoneLimit) -> Skin {
  require pulls.size > 0
  claim result.count <= limit

  // No bone moves the vertex unless it was asked to.
  claim every weight in result.weights() {
    any pull in pulls { pull.bone == weight.bone }
  }

  ranked = strongest(pulls, limit)
  kept = ranked[..min(pulls.size, limit)]
  amounts = apportion(kept)
  var slots = [unused; most_bones], count: u8 = 0
  for at in 0..kept.size {
    invariant slots[..count].sum(weight => weight.amount) == amounts[..at].sum()

    if amounts[at] > 0 {
      slots[count] = Weight { bone: kept[at].bone, amount: u8(amounts[at]) }
      count += 1
    }
  }

  Skin { slots, count }
}

// Ties go to the lower bone, so that the order of `pulls` makes no difference.
inline fn rank(pull: Pull) -> Int { pull.strength * 65_536 - pull.bone }

// The strongest come first, as far as the limit or the number of pulls.
inline fn strongest(pulls: [Pull], limit: BoneLimit) -> [Pull; most_bones] {
  require pulls.size > 0
  claim every pull in result { pulls.has(pull) }

  var kept = [pulls[0]; most_bones]
  for seen in 1..pulls.size {
    pull = pulls[seen]
    var at = min(seen, limit)
    while at > 0 and rank(kept[at - 1]) < rank(pull) {
      if at < limit { kept[at] = kept[at - 1] }
      at -= 1
    }

    if at < limit { kept[at] = pull }
  }

  kept
}

// Rounds each exact share of 255 down, and gives what's left to the largest remainders.
inline fn apportion(pulls: [Pull]) -> [Int; most_bones] {
  require 1 <= pulls.size <= most_bones
  claim result[..pulls.size].sum() == 255
  claim every amount in result { 0 <= amount <= 255 }

  total = pulls.sum(pull => pull.strength)
  var amounts = [0; most_bones], remainders = [0; most_bones], given = 0
  for at, pull in pulls {
    invariant given == amounts[..at].sum()
    invariant given * total <= full_weight * pulls[..at].sum(each => each.strength)

    exact = full_weight * pull.strength
    amounts[at] = exact / total
    remainders[at] = exact % total
    given += exact / total
  }

  while given < full_weight {
    invariant given == amounts[..pulls.size].sum() and given <= full_weight

    var largest = 0, remainder = remainders[0]
    for at in 1..pulls.size {
      largest = if remainders[at] > remainder { at } else { largest }
      remainder = max(remainder, remainders[at])
    }

    amounts[largest] += 1
    remainders[largest] -= total
    given += 1
  }

  amounts
}
