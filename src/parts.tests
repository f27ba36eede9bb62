// Small numbers, so that two lists often have some in common.
type Few = List<Small> where it.size <= 8
type Small = Part where it < 12

test "a set has each of its parts once, in order" {
  expect PartSet.of([7, 7, 65_535, 0, 7, 0]).members == [0, 7, 65_535]
  expect PartSet.of([]).members == []
}

test "a choice has just the parts that it says" (chosen: Few, asked: Few) {
  (set, others) = (PartSet.of(chosen.map(n => Part(n))), PartSet.of(asked.map(n => Part(n))))
  for part in asked {
    expect Choice.all.has(part)
    expect Choice.only(set).has(part) == chosen.has(part)
    expect Choice.all_but(set).has(part) != chosen.has(part)
  }

  expect Choice.all.has_any(others) != asked.is_empty()
  expect Choice.only(set).has_any(others) == asked.any(part => chosen.has(part))
  expect Choice.all_but(set).has_any(others) != asked.all(part => chosen.has(part))
}

// A small set is compared with all the lanes at once, and a large one is searched.
test "a choice gives each lane's bit, however large its set is" (parts: [u8; lanes], size: u8) {
  set = PartSet.of(List.filled_by(size / 2, at => Part(2 * at)))
  var row: [Part; lanes] = [0; lanes]
  for lane, part in parts { row[lane] = part }
  for lane, part in row {
    is_member = part % 2 == 0 and part / 2 < size / 2
    expect (((Choice.only(set).bits_for(row) >> lane) & 1) == 1) == is_member
    expect (((Choice.all_but(set).bits_for(row) >> lane) & 1) == 1) != is_member
  }
}
