// Which of the original's parts each of the simplified mesh's takes from.
import ./parts { Part, PartSet }
import ./ply { Name }

// The simplified mesh's part `to` takes from the original's part `from`, or from any if that's
// none.
pub data Pair { to: Part, from: Part? }

// Reads NEW:OLD or NEW:any.
pub fn Pair.parse(text: Str) -> Pair? {
  (to, some(from)) = text.cut(':') else return none
  Pair { to: try parse_part(to), from: if from == "any" { none } else { try parse_part(from) } }
}

fn parse_part(digits: Str) -> Part? { Part.of(try digits.parse_digits(10)) }

pub type Pairing {
  pub readonly property: Name,  // The face property that says each face's part.
  pub readonly pairs: List<Pair>,
  by_part: Map<Part, List<Pair>>,
}
  claim is_index_of(@by_part, @pairs)

spec fn is_index_of(by_part: Map<Part, List<Pair>>, pairs: [Pair]) -> Bool {
  (every pair in pairs { by_part.get(pair.to) is some(own) and own.has(pair) })
    and every to, own in by_part {
      own.size > 0 and every pair in own { pair.to == to and pairs.has(pair) }
    }
}

pub fn Pairing.new(take property: Name, take pairs: List<Pair>) -> Pairing {
  var by_part = Map<Part, List<Pair>>()
  for at, pair in pairs {
    invariant is_index_of(by_part, pairs[..at])

    by_part.get_or_insert(pair.to, []).push(pair)
  }

  Pairing { property, pairs, by_part }
}

// A part that has pairs takes only from those, and one that has none from its own number.
spec fn takes(pairs: [Pair], to: Part, from: Part) -> Bool {
  if any pair in pairs { pair.to == to } {
    any pair in pairs { pair.to == to and (pair.from is none or pair.from == from) }
  } else {
    from == to
  }
}

// All that any of the simplified mesh's parts `own` takes from, or none if that's every part.
pub fn Pairing.sources(self, own: [Part]) -> PartSet? {
  claim every from: Part {
    (result is none or (result is some(set) and set.members.has(from)))
      == any to in own { takes(@pairs, to, from) }
  }

  var found = List<Part>()
  for to in own { found.append(try @sources_of(to)) }

  PartSet.of(found)
}

fn Pairing.sources_of(self, to: Part) -> List<Part>? {
  claim every from: Part {
    (result is none or (result is some(found) and found.has(from))) == takes(@pairs, to, from)
  }

  own = @by_part.get(to) else return [to]
  if own.any(pair => pair.from is none) { none } else { own.filter_map(pair => pair.from) }
}

// A part that's missing is probably a typo, which would leave its vertices to be filled in.
pub type Mismatch = no_simplified_part(Part) | no_original_part(Part) | unpaired(Part)

pub fn Pairing.mismatch(self, original: PartSet, simplified: PartSet) -> Mismatch? {
  for Pair { to, from } in @pairs {
    if not simplified.has(to) { return :no_simplified_part(to) }
    if from is some(part) and not original.has(part) { return :no_original_part(part) }
  }

  :unpaired(try simplified.members.first_where(to => not @by_part.has(to) and not original.has(to)))
}
