// The plain way to blend detail and round it, with a list for each vertex.
import vectors { Vec4 }

pub data Influence { bone: u16, share: F64 }

pub data Detail {
  color: Vec4<F64> = Vec4.zero(),    // Red, green, blue and alpha, from 0 to 255.
  influences: List<Influence> = [],  // One for each bone. Once it's blended, their shares total 1.
}

// Mixes in `share` of another detail.
pub fn Detail.add(edit self, other: Detail, share: F64) {
  @color += other.color * share
  for influence in other.influences { @add_bone(influence.bone, influence.share * share) }
}

pub fn Detail.add_bone(edit self, bone: u16, share: F64) {
  if share <= 0.0 { return }
  if edit @influences.first_where(each => each.bone == bone) is some(known) {
    known.share += share
  } else {
    @influences.push(Influence { bone, share })
  }
}

// Drops all but the `count` strongest bones, and scales the shares that are left to total 1.
pub fn Detail.keep_strongest(edit self, count: Size) {
  if @influences.size > count {
    @influences.sort_by(influence => (-influence.share, influence.bone))
    @influences.truncate(count)
  }

  var total = 0.0
  for influence in @influences { total += influence.share }
  for edit influence in @influences { influence.share /= total }
}

pub fn Detail.rounded_color(self) -> [u8; 4] {
  [to_byte(@color.x), to_byte(@color.y), to_byte(@color.z), to_byte(@color.w)]
}

fn to_byte(channel: F64) -> u8 {
  u8(channel.round().to_int(0, 255) else panic("a blend stays between its colors"))
}

// The strength of a bone that has a vertex to itself.
const whole = 1 << 30

pub fn Detail.skin(self, limit: BoneLimit) -> Skin {
  pulls = @influences.filter_map(influence => {
    rounded = (influence.share * F64(whole)).round().to_int() else panic("a share is at most 1")
    if rounded == 0 { none } else { Pull { bone: influence.bone, strength: Strength(rounded) } }
  })

  Skin.of(pulls, limit)
}

// The share that belonged to bones which `finished` doesn't have.
pub fn Detail.share_lost_in(self, finished: Skin) -> F64 {
  var lost = 0.0
  for influence in @influences {
    if not finished.weights.any(weight => weight.bone == influence.bone) { lost += influence.share }
  }

  lost
}

pub const full_weight = 255

// The most bones that may move one vertex.
pub type BoneLimit = Int where 1 <= it <= 8

// How strongly a bone moves a vertex. Only the ratios between a vertex's strengths matter.
pub type Strength = Int where 1 <= it <= 1 << 32
pub data Pull { bone: u16, strength: Strength }

pub data Weight { bone: u16, amount: u8 }

pub type Skin { pub weights: List<Weight> }

// Keeps the strongest bones that the limit allows, and shares 255 among them, strongest first.
// `pulls` should name each bone once.
pub fn Skin.of(pulls: [Pull], limit: BoneLimit) -> Skin {
  require pulls.size > 0

  kept = strongest(pulls, limit)
  amounts = apportion(kept)
  var weights = List<Weight>()
  for at, amount in amounts {
    if amount > 0 {
      weights.push(Weight { bone: kept[at].bone, amount: u8(amount) })
    }
  }

  Skin { weights }
}

// Ties go to the lower bone, so that the order of `pulls` makes no difference.
fn strongest(pulls: [Pull], limit: BoneLimit) -> List<Pull> {
  var kept = pulls.sorted_by(pull => (-pull.strength, pull.bone))
  kept.truncate(limit)
  kept
}

// Rounds each exact share of 255 down, and gives what's left to the largest remainders.
fn apportion(pulls: [Pull]) -> List<Int> {
  require 1 <= pulls.size <= 8

  total = pulls.sum(pull => pull.strength)
  var amounts = List<Int>(), remainders = List<Int>(), given = 0
  for at, pull in pulls {
    exact = full_weight * pull.strength
    amounts.push(exact / total)
    remainders.push(exact % total)
    given += exact / total
  }

  while given < full_weight {
    at = remainders.find_max_by(remainder => remainder) else panic("there's at least one bone")
    amounts[at] += 1
    remainders[at] -= total
    given += 1
  }

  amounts
}
