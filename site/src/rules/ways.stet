// How a walker gets to a place. Ice creeps and water rises, so it keeps back from their edges.
import ./grid { Cell, cell_at, cell_count, column, neighbor, row }
import ./survey { Survey }

// A cell at the edge of ice or water counts as this many more steps.
const edge_cost = 2

// `onward` has the next cell on the way to the goal, for `start` and each cell that's nearer.
pub type Ways { start: Cell, onward: List<Cell?> } where onward.size == cell_count

// Spreads out from the goal until it comes to the start. It's none if no dry path joins them.
pub fn Ways.between(survey: Survey, start: Cell, goal: Cell) -> Ways? {
  if not survey.is_dry(goal) { return none }
  var onward: List<Cell?> = List.filled(cell_count, none), queue = Deque<(Cell, u8)>()
  onward[goal] = goal
  if start == goal { return Ways { start, onward } }
  queue.push_back((goal, 0))
  while queue.pop_front() is some((cell, delay)) {
    if delay > 0 {
      queue.push_back((cell, delay - 1))
      continue
    }

    for side in 0..4 {
      beside = neighbor(cell, side)
      if onward[beside] is not none or not survey.is_dry(beside) { continue }
      onward[beside] = cell
      if beside == start { return Ways { start, onward } }
      queue.push_back((beside, if is_inland(survey, beside) { 0 } else { edge_cost }))
    }
  }

  none
}

// Cells are nearer or farther in one fixed order, so going to ever nearer ones ends at the goal.
pub fn Ways.is_nearer(self, cell: Cell) -> Bool { cell != @start and @onward[cell] is not none }

// The start, and up to this many more cells of the way from it.
pub fn Ways.first_cells(self, steps: Size) -> List<Cell> {
  var cells: List<Cell> = [@start], here = @start
  for _ in 0..steps {
    next = @onward[here] else panic("a way is broken")
    if next == here { break }
    cells.push(next)
    here = next
  }

  cells
}

fn is_inland(survey: Survey, cell: Cell) -> Bool {
  survey.is_dry(cell) and every side in 0..4 { survey.is_dry(neighbor(cell, side)) }
}

// Whether the whole rectangle with these corners is inland, and so is any straight walk in it.
pub fn is_clear(survey: Survey, a: Cell, b: Cell) -> Bool {
  every y in min(row(a), row(b))..=max(row(a), row(b)) {
    every x in min(column(a), column(b))..=max(column(a), column(b)) {
      is_inland(survey, cell_at(x, y))
    }
  }
}
