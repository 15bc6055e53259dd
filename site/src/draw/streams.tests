import ../rules/grid { Column, Row, cell_at, column, row }

// The ice is on the columns to the west of this one.
const ice_edge = 20

fn sheet() -> QuartersDeep {
  List.filled_by(cell_count, cell => u16(if column(cell) < ice_edge { 400 } else { 0 }))
}

// A river that runs east along a row, and gains this much on each cell.
fn river(y: Row, first: Column, last: Column, gain: F32) -> List<Reach> {
  List.filled_by(last - first + 1, k => {
    Reach { from: cell_at(first + k, y), to: cell_at(first + k + 1, y), meters: gain * F32(k + 1) }
  })
}

fn is_on_land(reach: Reach) -> Bool { column(reach.from) >= ice_edge }

fn count_on_ice(reaches: [Reach], y: Row) -> Int {
  reaches.count(reach => row(reach.from) == y and not is_on_land(reach))
}

test "on ice only the six largest rivers are shown, from where they outgrow the seventh" {
  gains: List<F32> = [3, 8, 1, 6, 2, 7, 4, 5]
  rivers = List.filled_by(8, y => river(y, 10, 24, gains[y])).flat_map(reaches => reaches)
  reaches = shown(rivers, sheet())

  // The seventh leaves the ice with 20 m.
  expect List.filled_by(8, y => count_on_ice(reaches, y)) == [4, 8, 0, 7, 0, 8, 5, 6]
  expect reaches.filter(is_on_land) == rivers.filter(is_on_land)
}

test "a lone river is shown all the way over the ice, without the streams that join it" {
  main = river(5, 0, 24, 10)
  streams =
    List.filled_by(15, k => Reach { from: cell_at(k + 2, 4), to: cell_at(k + 2, 5), meters: 9 })
  expect shown(streams + main, sheet()).sorted_by(reach => reach.from) == main
  expect shown([], sheet()).is_empty()
}
