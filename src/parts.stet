// The body parts that faces belong to, and which of them a vertex may take from.
import masks
import ./packet { lanes }

// If the meshes aren't cut into parts, every face's is 0.
pub type Part = u16

// Most have only one or two members, but one may have them all.
pub type PartSet { pub readonly members: List<Part> }
  claim @members.is_sorted()

pub fn PartSet.of(take parts: List<Part>) -> PartSet {
  claim every part: Part { result.members.has(part) == parts.has(part) }

  var members = parts
  members.dedup()  // Parts usually come in long runs, which leaves little to sort.
  members.sort()
  members.dedup()
  PartSet { members: copy members[..] }  // This lets go of the room that they no longer need.
}

pub inline fn PartSet.has(self, part: Part) -> Bool {
  claim result == @members.has(part)

  @members.get(@members.partition_point(member => member < part)) == part
}

// A bit for each of the parts that it has.
inline fn PartSet.bits_for(self, parts: [Part; lanes]) -> u16 {
  claim every lane, part in parts { has_bit(u64(result), lane) == @members.has(part) }

  if @members.size > 4 * lanes { return masks.bitmask_x16(lane => @has(parts[lane])) }

  var bits: u16 = 0
  for member in @members { bits |= masks.bitmask_x16(lane => parts[lane] == member) }
  bits
}

fn PartSet.meets(self, other: PartSet) -> Bool {
  claim result == any part in @members { other.members.has(part) }

  if @members.size <= other.members.size {
    @members.any(part => other.has(part))
  } else {
    other.members.any(part => @has(part))
  }
}

// The parts that a search is among.
pub type Choice = all | only(read PartSet) | all_but(read PartSet)

// What `has` gives, for claims.
pub spec fn Choice.includes(self, part: Part) -> Bool {
  match self {
    :all => true
    :only(set) => set.members.has(part)
    :all_but(set) => not set.members.has(part)
  }
}

pub inline fn Choice.has(self, part: Part) -> Bool {
  claim result == @includes(part)

  match self {
    :all => true
    :only(set) => set.has(part)
    :all_but(set) => not set.has(part)
  }
}

pub inline fn Choice.bits_for(self, parts: [Part; lanes]) -> u16 {
  claim every lane, part in parts { has_bit(u64(result), lane) == @includes(part) }

  match self {
    :all => 0xffff
    :only(set) => set.bits_for(parts)
    :all_but(set) => ~set.bits_for(parts)
  }
}

pub inline fn Choice.has_any(self, parts: PartSet) -> Bool {
  claim result == any part in parts.members { @includes(part) }

  if self is :only(set) { set.meets(parts) } else { parts.members.any(part => @has(part)) }
}
