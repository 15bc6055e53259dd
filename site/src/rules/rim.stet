// Why the whole rim of the map is ocean, though the rules let the ocean in at just one corner.
import ./bounds { Heights, inlet }
import ./earth { Earth }
import ./grid { Cell, column, is_on_rim, row }
import ./mantle { highest_bulge }
import ./paths { Mask, Walk, are_joined }
import ./water { is_above_brim, low_cells, sea_range }

// The rim lies so deep that the highest bulge couldn't lift it out of the lowest sea.
pub spec fn is_deep(bedrock: Heights) -> Bool {
  every cell: Cell {
    if is_on_rim(cell) { bedrock[cell] + highest_bulge < -sea_range }
  }
}

// Whether water could run from this cell to any part of the rim, and stay below this height.
pub spec fn runs_off_map(earth: Earth, cell: Cell, height: Int) -> Bool {
  any edge: Cell {
    is_on_rim(edge) and are_joined(low_cells(earth.ground, earth.water.ice, height), cell, edge)
  }
}

// The rim is open sea. Neither what's sea nor any brim above it depends on which corner was chosen.
pub spec fn is_ocean(earth: Earth) -> Bool {
  (every cell: Cell {
    if is_on_rim(cell) { earth.is_sea(cell) and earth.water.ice[cell] == 0 }
  })
    and (every cell: Cell {
      earth.is_sea(cell) == runs_off_map(earth, cell, earth.water.level)
    })
    and (every cell: Cell {
      every height: Int {
        if height >= earth.water.level {
          is_above_brim(earth.ground, earth.water.ice, cell, height)
            == runs_off_map(earth, cell, height)
        }
      }
    })
}

pub proof fn deep_rim_is_ocean(earth: Earth) {
  require is_deep(earth.bedrock)
  claim is_ocean(earth)

  prove every cell: Cell {
    every height: Int {
      if height >= earth.water.level {
        is_above_brim(earth.ground, earth.water.ice, cell, height)
          == runs_off_map(earth, cell, height)
      }
    }
  } by {
    any_edge_will_do(low_cells(earth.ground, earth.water.ice, height), cell)
  }

  prove every cell: Cell {
    if is_on_rim(cell) { earth.is_sea(cell) }
  } by {
    joins_along_rim(low_cells(earth.ground, earth.water.ice, earth.water.level), cell)
  }
}

proof fn any_edge_will_do(open: Mask, cell: Cell) {
  require every edge: Cell {
    if is_on_rim(edge) { open[edge] }
  }

  claim are_joined(open, cell, inlet)
    == any edge: Cell { is_on_rim(edge) and are_joined(open, cell, edge) }

  prove every edge: Cell {
    if is_on_rim(edge) and are_joined(open, cell, edge) { are_joined(open, cell, inlet) }
  } by {
    joins_along_rim(open, edge)
    paths.joins_through(open, cell, edge, inlet)
  }
}

// The way to the corner goes west along the top or the bottom, and north along either side.
proof fn joins_along_rim(open: Mask, cell: Cell) {
  require is_on_rim(cell) and every edge: Cell {
    if is_on_rim(edge) { open[edge] }
  }

  claim are_joined(open, cell, inlet)
  decreases cell

  if cell == inlet {
    paths.path_joins(open, Walk { cells: [inlet] }, inlet, inlet)
  } else if column(cell) > 0 and (row(cell) == 0 or row(cell) == grid.height - 1) {
    joins_along_rim(open, cell - 1)
    paths.joins_neighbor(open, cell, cell - 1, inlet)
  } else {
    joins_along_rim(open, cell - grid.width)
    paths.joins_neighbor(open, cell, cell - grid.width, inlet)
  }
}
