// A round cake with a wall down its middle, which sets after a second.
fn halved_batter() -> Batter {
  Batter(List.filled_by(cells_across * cells_across, cell => {
    point = cell_center(F64(cell % cells_across), F64(cell / cells_across))
    if point.length() > 1.0 { 0 } else if cell % cells_across == 64 { 1000 } else { 9000 }
  }))
}

test "a cake that's split in two is unfair, even though every slice is still soft" {
  expect reaches_every_slice(halved_batter(), :quarters, 999)
  expect not reaches_every_slice(halved_batter(), :quarters, 1000)
}
