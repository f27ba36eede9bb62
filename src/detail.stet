// A color and bone weights while they're being blended. They're only rounded once, at the end.
import vectors { Vec4 }
import ./skin { BoneLimit, Pull, Skin, Strength }

pub data Influence { bone: u16, share: F64 }

pub type Detail {
  pub color: Vec4<F64> = Vec4.zero(),             // Red, green, blue and alpha, from 0 to 255.
  pub readonly influences: List<Influence> = [],  // Once it's blended, their shares total 1.
}
  // No bone is named twice.
  claim every later in 0..@influences.size {
    every at in 0..later { @influences[at].bone != @influences[later].bone }
  }

pub fn Detail.empty() -> Detail { Detail {} }

// Adds up bones' shares. It's emptied into a detail after each blend, and used for the next.
pub type Mixer {
  shares: List<F64>,  // One for each bone.
  bones: List<u16>,   // Those that have a share come first, in the order that they got it.
  count: Size = 0,
}
  claim @count <= @bones.size
  claim every bone in @bones[..@count] { bone < @shares.size and @shares[bone] > 0.0 }
  claim every later in 0..@count {
    every at in 0..later { @bones[at] != @bones[later] }
  }

// It takes the bones below `bone_count`.
pub fn Mixer.new(bone_count: Size) -> Mixer {
  Mixer { shares: List.filled(bone_count, 0.0), bones: List.filled(bone_count + 1, 0) }
}

// Mixes in `count` influences, ignoring any whose share isn't above 0. It has no branches, since
// there's no telling which bones are new.
pub inline fn Mixer.add(edit self, count: Size, influence_at: fn(Size) -> Influence) {
  var known = @count
  for at in 0..count {
    invariant 0 <= known <= @bones.size
    invariant every bone in @bones[..known] { bone < @shares.size and @shares[bone] > 0.0 }
    invariant every later in 0..known {
      every k in 0..later { @bones[k] != @bones[later] }
    }

    Influence { bone, share } = influence_at(at)
    before = @shares[bone]
    @shares[bone] = before + if share > 0.0 { share } else { 0.0 }
    @bones[known] = bone
    known += Int((before == 0.0) & (share > 0.0))
  }

  @count = known
}

// Replaces a detail's influences with the mix.
pub inline fn Mixer.empty_into(edit self, edit detail: Detail) {
  detail.influences.clear()
  for bone in @bones[..@count] {
    detail.influences.push(Influence { bone, share: replace(edit @shares[bone], 0.0) })
  }

  @count = 0
}

// Drops all but the `count` strongest bones, and scales the shares that are left to total 1.
pub fn Detail.keep_strongest(edit self, count: Size) {
  if @influences.size > count {
    @influences.sort_by(influence => (-influence.share, influence.bone))
    @influences.truncate(count)
  }

  var total = 0.0
  for influence in @influences { total += influence.share }
  for edit influence in @influences { influence.share /= total }
}

pub fn Detail.rounded_color(self) -> [u8; 4] {
  [to_byte(@color.x), to_byte(@color.y), to_byte(@color.z), to_byte(@color.w)]
}

// Rounds a number that's not negative, with a half going up. It's `round`, but quicker.
inline fn rounded(number: F64, most: Int) -> Int? {
  (number + 0.499_999_999_999_999_94).to_int(0, most)
}

inline fn to_byte(channel: F64) -> u8 {
  u8(rounded(channel, 255) else panic("a blend stays between its colors"))
}

// The strength of a bone that has a vertex to itself.
const whole = 1 << 30

// `pulls` is only passed for its memory.
pub fn Detail.skin(self, limit: BoneLimit, edit pulls: List<Pull>) -> Skin {
  claim result.count <= limit
  claim every weight in result.weights() {
    any each in @influences { each.bone == weight.bone }
  }

  pulls.clear()
  for Influence { bone, share } in @influences {
    strength = rounded(share * F64(whole), 1 << 32) else panic("a share is at most 1")
    if strength > 0 { pulls.push(Pull { bone, strength }) }
  }

  Skin.of(pulls, limit)
}

// The share that belonged to bones which `finished` doesn't have.
pub fn Detail.share_lost_in(self, finished: Skin) -> F64 {
  var lost = 0.0
  if finished.count == @influences.size { return lost }

  for Influence { bone, share } in @influences {
    var is_kept = false
    for weight in finished.weights() { is_kept = is_kept | (weight.bone == bone) }
    lost += if is_kept { 0.0 } else { share }
  }

  lost
}
