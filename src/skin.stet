// The bone weights of one finished vertex, as the console stores them.

pub const full_weight = 255

// The most bones that may move one vertex.
pub type BoneLimit = Int where 1 <= it <= 8

// How strongly a bone moves a vertex. Only the ratios between a vertex's strengths matter.
pub type Strength = Int where 1 <= it <= 1 << 32
pub data Pull { bone: u16, strength: Strength }

pub data Weight { bone: u16, amount: u8 }

// What a vertex with fewer bones than the limit has in its other slots.
pub const unused = Weight { bone: 0, amount: 0 }

const most_bones = 8

pub type Skin { slots: [Weight; most_bones], pub readonly count: u8 } where count <= most_bones
  claim @weights().sum(weight => weight.amount) == 255
  claim every weight in @weights() { weight.amount > 0 }

  // No bone is named twice.
  claim every later in 0..@count {
    every at in 0..later { @slots[at].bone != @slots[later].bone }
  }

  // The strongest bone is first.
  claim every later in 0..@count {
    every at in 0..later { @slots[at].amount >= @slots[later].amount }
  }

pub inline fn Skin.weights(self) -> [Weight] { @slots[..@count] }

// Whether both have the same weights. Bones that have the same amount can be in either order.
pub inline fn Skin.moves_like(self, other: Skin) -> Bool {
  @weights().all(weight => other.weights().has(weight))
}

pub spec fn name_each_bone_once(pulls: [Pull]) -> Bool {
  every later in 0..pulls.size {
    every at in 0..later { pulls[at].bone != pulls[later].bone }
  }
}

// Of two bones that are as strong, the lower one wins.
spec fn beats(first: Pull, second: Pull) -> Bool {
  first.strength > second.strength
    or (first.strength == second.strength and first.bone < second.bone)
}

// `kept` are some of `pulls`, in order of strength, and each of them beats all that were left out.
spec fn are_strongest(kept: [Pull], pulls: [Pull]) -> Bool {
  (every pull in kept { pulls.has(pull) })
    and (every later in 0..kept.size {
      every at in 0..later { beats(kept[at], kept[later]) }
    })
    and (every pull in pulls {
      kept.has(pull) or every winner in kept { beats(winner, pull) }
    })
}

// `amount` is less than 1 away from the exact share of 255 that `strength` has of `total`.
spec fn is_fair(amount: Int, strength: Int, total: Int) -> Bool {
  -total < 255 * strength - amount * total < total
}

// Each of `kept` has its fair amount, in order. Those that have no weight are owed less than 1.
spec fn shares_fairly(weights: [Weight], kept: [Pull]) -> Bool {
  total = kept.sum(pull => pull.strength)
  weights.size <= kept.size and every at, pull in kept {
    if at < weights.size {
      weights[at].bone == pull.bone and is_fair(weights[at].amount, pull.strength, total)
    } else {
      is_fair(0, pull.strength, total)
    }
  }
}

// Keeps the strongest bones that the limit allows, and shares 255 among them, strongest first.
pub fn Skin.of(pulls: [Pull], limit: BoneLimit) -> Skin {
  require pulls.size > 0
  proved require name_each_bone_once(pulls)
  claim result.count <= limit

  // No bone moves the vertex unless it was asked to.
  claim every weight in result.weights() {
    any pull in pulls { pull.bone == weight.bone }
  }

  // As many bones as the limit allows have a share, and they're the strongest.
  spec winners = strongest(pulls, limit)[..min(pulls.size, limit)]
  claim are_strongest(winners, pulls) and shares_fairly(result.weights(), winners)

  ranked = strongest(pulls, limit)
  kept = ranked[..min(pulls.size, limit)]
  amounts = apportion(kept)
  var slots = [unused; most_bones], count: u8 = 0
  for at in 0..kept.size {
    invariant slots[..count].sum(weight => weight.amount) == amounts[..at].sum()
    invariant count <= at and every k in count..at { amounts[k] == 0 }
    invariant every k in 0..count {
      slots[k].bone == kept[k].bone and slots[k].amount == amounts[k] and amounts[k] > 0
    }

    if amounts[at] > 0 {
      slots[count] = Weight { bone: kept[at].bone, amount: u8(amounts[at]) }
      count += 1
    }
  }

  Skin { slots, count }
}

// Ties go to the lower bone, so that the order of `pulls` makes no difference.
inline fn rank(pull: Pull) -> Int { pull.strength * 65_536 - pull.bone }

// The strongest come first, as far as the limit or the number of pulls.
inline fn strongest(pulls: [Pull], limit: BoneLimit) -> [Pull; most_bones] {
  require pulls.size > 0
  proved require name_each_bone_once(pulls)
  claim every pull in result { pulls.has(pull) }
  claim are_strongest(result[..min(pulls.size, limit)], pulls)

  var kept = [pulls[0]; most_bones]
  for seen in 1..pulls.size {
    invariant every each in kept { pulls[..seen].has(each) }
    invariant are_strongest(kept[..min(seen, limit)], pulls[..seen])
    invariant seen > limit or every each in pulls[..seen] { kept[..seen].has(each) }

    pull = pulls[seen]
    spec before = kept
    prove every each in before { each.bone != pull.bone }
    var at = min(seen, limit)
    while at > 0 and rank(kept[at - 1]) < rank(pull) {
      invariant every k in 0..most_bones {
        kept[k] == if at < k <= seen and k < limit { before[k - 1] } else { before[k] }
      }

      invariant every k in at..min(seen, limit) { beats(pull, before[k]) }

      if at < limit { kept[at] = kept[at - 1] }
      at -= 1
    }

    if at < limit { kept[at] = pull }
  }

  kept
}

// Rounds each exact share of 255 down, and gives what's left to the largest remainders.
inline fn apportion(pulls: [Pull]) -> [Int; most_bones] {
  require 1 <= pulls.size <= most_bones
  proved require every later in 0..pulls.size {
    every at in 0..later { pulls[at].strength >= pulls[later].strength }
  }

  claim result[..pulls.size].sum() == 255
  claim every at, pull in pulls {
    is_fair(result[at], pull.strength, pulls.sum(each => each.strength))
  }

  claim every later in 0..pulls.size {
    every at in 0..later { result[at] >= result[later] }
  }

  claim every amount in result { 0 <= amount <= 255 }

  total = pulls.sum(pull => pull.strength)
  var amounts = [0; most_bones], remainders = [0; most_bones], given = 0
  for at, pull in pulls {
    invariant given == amounts[..at].sum()
    invariant given * total + remainders[..at].sum()
      == full_weight * pulls[..at].sum(each => each.strength)
    invariant every k in 0..at {
      0 <= remainders[k] < total
        and remainders[k] == full_weight * pulls[k].strength - amounts[k] * total
    }

    exact = full_weight * pull.strength
    amounts[at] = exact / total
    remainders[at] = exact % total
    given += exact / total
  }

  while given < full_weight {
    invariant given == amounts[..pulls.size].sum() and given <= full_weight
    invariant remainders[..pulls.size].sum() == (full_weight - given) * total
    invariant every k in 0..pulls.size {
      -total < remainders[k] < total
        and remainders[k] == full_weight * pulls[k].strength - amounts[k] * total
    }

    invariant every later in 0..pulls.size {
      every at in 0..later { amounts[at] >= amounts[later] }
    }

    var largest = 0, remainder = remainders[0]
    for at in 1..pulls.size {
      invariant 0 <= largest < at and remainder == remainders[largest]
      invariant every k in 0..at { remainders[k] <= remainder }
      invariant every k in 0..largest { remainders[k] < remainder }

      largest = if remainders[at] > remainder { at } else { largest }
      remainder = max(remainder, remainders[at])
    }

    prove remainder > 0
    prove every k in 0..largest { amounts[k] > amounts[largest] }
    amounts[largest] += 1
    remainders[largest] -= total
    given += 1
  }

  amounts
}
