fn Facets.list(self) -> List<Facet> { List.filled_by(@size(), at => @at(at)) }

// Most are in part 0, so that the list of parts often stops early.
data Drawn { corner: u32, part: Part, has_part: Bool }

fn Drawn.facet(self) -> Facet {
  Facet { corners: [@corner; 3], part: if @has_part { @part } else { 0 } }
}

fn pushed(drawn: [Drawn]) -> Facets {
  var facets = Facets.of([])
  for each in drawn { facets.push(each.facet()) }
  facets
}

test "each triangle keeps its part" (first: List<Drawn>, second: List<Drawn>, cuts: (u8, u8)) {
  start = cuts.0 % (second.size + 1)
  count = cuts.1 % (second.size - start + 1)
  var facets = pushed(first)
  facets.extend(pushed(second), start, count)
  var expected = (first + second[start..start + count]).map(each => each.facet())
  expect facets.list() == expected

  facets.pad(4)
  if expected.last() is some(last) { expected.grow_to(expected.size.round_up(4), last) }
  expect facets.list() == expected
}
