import ./finish { Origin }
import ./samples
import ./skin { Pull, Skin }

// A strip of seven vertices. An eighth is the twin of the last.
fn strip() -> Simplified {
  Simplified.from_ply(
    samples.file(
      samples.placed,
      "0 0 0, 0 1 0, 1 0 0, 1 1 0, 2 0 0, 2 1 0, 3 0.1 0, 3 0.1 0",
      "0 2 3 1, 2 4 5 3, 4 6 5",
    )
  )
}

fn vertex_from(origin: Origin, bone: u16 = 0, lost_share: F64 = 0.0) -> Finished {
  Finished { origin, color: [0; 4], skin: Skin.of([Pull { bone, strength: 1 }], 1), lost_share }
}

test "a clean transfer has nothing to inspect" {
  finished = List.filled(8, vertex_from(:direct(0.0), lost_share: 0.1))
  inspection = Inspection.of(strip(), finished)
  expect inspection == Inspection { flags: List.filled(8, 0), rows: [] }
  expect inspection.place_count() == 0
}

test "flagged vertices are grouped into places, largest first" {
  var finished = List.filled(8, vertex_from(:direct(0.0)))
  finished[0] = vertex_from(:detached(:excluded))
  finished[4] = vertex_from(:filled(:too_far), lost_share: 0.25)
  finished[5] = vertex_from(:direct(0.0), lost_share: 0.125)
  finished[7] = vertex_from(:direct(0.0), bone: 1)

  inspection = Inspection.of(strip(), finished)
  expect inspection.flags == [3, 0, 0, 0, 5, 4, 8, 8]
  expect (inspection.place_count(), inspection.count_with(filled_bit)) == (2, 2)
  expect inspection.csv(strip(), finished) == """
    place,vertex,x,y,z,origin,doubt,lost_percent,seam
    1,4,2,0,0,filled,too_far,25.0,no
    1,5,2,1,0,direct,,12.5,no
    1,6,3,0.1,0,direct,,0.0,yes
    1,7,3,0.1,0,direct,,0.0,yes
    2,0,0,0,0,detached,excluded,0.0,no

    """
}

test "exactly the filled vertices are listed, once each" (origins: [Origin; 8]) {
  finished = origins.map(origin => vertex_from(origin))
  listed = Inspection.of(strip(), finished).rows.map(row => Int(row.vertex))
  expect listed.sorted() == List.filled_by(8, at => at).filter(at => origins[at] is not :direct(_))
}

// The second vertex is filled in, so the report always says what it lost.
fn check_loss(share: F64) {
  var finished = List.filled(8, vertex_from(:direct(0.0)))
  finished[1] = vertex_from(:filled(:too_far), lost_share: share)
  inspection = Inspection.of(strip(), finished)
  percent = inspection.csv(strip(), finished).lines()[1].split(',').get(7)?.to_float()
  expect percent is some(shown) and (inspection.flags[1] == 5) == (shown > 10.0)
}

test "flag 4 is set just when the report's lost_percent is over 10.0" (step: u16) {
  check_loss(F64(step) / 65_535.0)
  check_loss(0.099 + 0.002 * F64(step) / 65_535.0)
}

test "so it is within a few roundings of 10 percent, and of where the report rounds up" {
  check_loss(F64.from_bits(F64(each(0.1, 0.1005)).bits() - 8 + u64(each(0..17))))
}
