import ./earth { Dab, Earth }
import ./grid { cell_at, cell_count }

test "ice is counted in cubic kilometers" {
  var earth = Earth(List.filled(cell_count, 100 * meter))
  earth.paint(Dab { middle: cell_at(50, 50), radius: 2, depth: 2000 * meter })

  // One cell has 2 km, four have 1.5 km and four have 1 km, and each is 15 km square.
  expect Figures.of(Survey.of(earth, 0)).ice == 12 * 225
}

test "the lakes' water is counted in cubic kilometers, without the sea or the ice in them" {
  pit = cell_at(50, 50)
  var earth = Earth(List.filled_by(cell_count, cell => {
    i32(meter * if grid.column(cell) < 10 { -900 } else if cell == pit { 100 } else { 2000 })
  }))

  // A quarter of a meter more would come to 100.
  for depth in [444_300, -444_300, 50 * meter] {
    earth.paint(Dab { middle: pit, radius: 1, depth })
  }

  expect Figures.of(Survey.of(earth, 0)).lakes == 99
}
