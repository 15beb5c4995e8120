// Works out where each step goes in a diagram of a drill's order.
import ../../share/steps { Step }

// A step keeps its row clear up to `last_column`, so that its lines never run behind another step.
pub data Cell { column: Int, row: Int, last_column: Int }

// Gives a cell for each step, in a column to the right of all that it waits for.
pub fn cells(steps: [Step]) -> List<Cell> {
  columns = columns_of(steps)
  var found = List<Cell>()
  for place, step in steps {
    var cell = Cell { column: columns[place], row: 0, last_column: columns[place] }
    for later, other in steps {
      if other.waits_for(step) { cell.last_column = max(cell.last_column, columns[later] - 1) }
    }

    // Starting level with a prerequisite keeps a run of steps in one straight line.
    cell.row = prerequisites(steps, place).map(earlier => found[earlier].row).min() else 0
    while found.any(other => overlap(cell, other)) { cell.row += 1 }
    found.push(cell)
  }

  found
}

// The places in `steps` of those that the step at `place` waits for.
pub fn prerequisites(steps: [Step], place: Int) -> List<Int> {
  List
    .filled_by(place, earlier => earlier)
    .filter(earlier => steps[place].waits_for(steps[earlier]))
}

fn columns_of(steps: [Step]) -> List<Int> {
  var columns = List<Int>()
  for place in 0..steps.size {
    columns.push(prerequisites(steps, place).map(earlier => columns[earlier] + 1).max() else 0)
  }

  columns
}

fn overlap(a: Cell, b: Cell) -> Bool {
  a.row == b.row and a.column <= b.last_column and b.column <= a.last_column
}

test "a line that skips a column has its row to itself" {
  steps = [(1, List<Int>()), (2, []), (3, [2]), (4, [1, 3]), (5, [])].map(((id, after)) => {
    Step { id, name: "Step", position: "Crew", after }
  })

  expect cells(steps).map(cell => (cell.column, cell.row))
    == [(0, 0), (0, 1), (1, 1), (2, 0), (0, 2)]
}
