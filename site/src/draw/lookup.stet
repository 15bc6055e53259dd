// The prover can't see how large a buffer or a texture is, so a shader checks these as it runs.
import gpu
import ../rules/grid { Cell, Column, Row }

pub fn item<T: Plain>(buffer: gpu.Buffer<T>, index: Size) -> T {
  buffer.items().get(index) else panic("a buffer is smaller than its texture")
}

pub fn cell_of_pixel(x: Size, y: Size) -> Cell {
  (some(column), some(row)) =
    (Column.of(x), Row.of(y)) else panic("a texture is larger than the map")
  grid.cell_at(column, row)
}
