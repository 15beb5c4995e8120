// Draws a drill's steps from left to right, with a line from each to those that wait for it.
import ../../share/steps { Step }
import ./flow_layout { Cell, prerequisites }

// These are in pixels.
const box_width = 156
const box_height = 72
const gap = 48
const row_gap = 12

// `box` draws what's inside a step's box, given its place in `steps`.
pub view FlowDiagram(steps: [Step], box: view(Int)) {
  live cells = flow_layout.cells(steps)
  live width = @cells.map(cell => left(cell) + box_width).max() else 0
  live height = @cells.map(cell => top(cell) + box_height).max() else 0

  <div class="diagram" role="group" aria-label="Order of the steps" tabindex="0">
    <div style.width="{@width}px" style.height="{@height}px">
      <svg width={@width} height={@height} aria-hidden="true">
        for place, cell in @cells key place {
          for earlier in prerequisites(steps, place) { <Link from={@cells[earlier]} to={cell}/> }
        }
      </svg>
      for place, step in steps key step.id {
        <div
          class="box"
          style.left="{left(@cells[place])}px"
          style.top="{top(@cells[place])}px"
          style.width="{box_width}px"
          style.height="{box_height}px"
        >
          box(place)
        </div>
      }
    </div>
  </div>
}

// The line stays in its first step's row until the gap before the second.
view Link(from: Cell, to: Cell) {
  (from_x, from_y) = (left(from) + box_width, top(from) + box_height / 2)
  (x, y) = (left(to), top(to) + box_height / 2)
  bend = x - gap / 2

  <path class="line" d="M{from_x} {from_y} H{x - gap} C{bend} {from_y} {bend - 6} {y} {x - 6} {y}"/>
  <path class="arrow" d="M{x} {y} l-7 -4 v8 z"/>
}

fn left(cell: Cell) -> Int { cell.column * (box_width + gap) }
fn top(cell: Cell) -> Int { cell.row * (box_height + row_gap) }
