test "a layout reads back from its plan" (pieces: List<(Cell, Ground)>, duck: Patrol) {
  var ground: Grounds = [:soil; cell_count]
  for (cell, kind) in pieces { ground[cell] = kind }
  for ducks in [[duck][..], []] {
    bed = Layout(ground, ducks) catch _ { continue }
    expect json.decode<Plan>(json.encode(plan_of(bed))).to_layout() == bed
  }
}

test "a picture of the wrong shape, or with a symbol out of place, is refused" {
  (y, row) = each(
    (0, ""),
    (0, "............"),
    (0, ".....?....."),
    (0, ".....é...."),
    (0, "G.........."),
    (3, "#.........L"),
    (3, "G.........."),
  )

  var plan = plan_of(Layout.bare())
  plan.rows[y] = row
  expect plan.to_layout() fails error.Error { status: 400, code: "bad_rows", .. }
  expect Plan { rows: [], ducks: [] }.to_layout() fails error.Error { status: 400, .. }
}
