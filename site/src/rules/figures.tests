import ./earth { Dab, Earth }
import ./grid { cell_at, cell_count }

test "ice is counted in cubic kilometers" {
  var earth = Earth(List.filled(cell_count, 100 * meter))
  earth.paint(Dab { middle: cell_at(50, 50), radius: 2, depth: 2000 * meter })

  // One cell has 2 km, four have 1.5 km and four have 1 km, and each is 15 km square.
  expect Figures.of(Survey.of(earth, 0)).ice == 12 * 225
}
