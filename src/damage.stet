// Merges changed cells into the rectangles that a caller has to copy to its display.

import ./geometry { Bounds }

// Joins neighbors in a row into runs, which cover exactly the same pixels.
pub fn join_across(cells: [Bounds]) -> List<Bounds> {
  claim if are_nonempty(cells) { are_nonempty(result) }
  claim every x: Int {
    every y: Int { times_covered(result, x, y) == times_covered(cells, x, y) }
  }

  var runs = List<Bounds>()
  for cell in cells {
    if edit runs.last() is some(run) and is_just_left_of(run, cell) {
      run.right = cell.right
    } else {
      runs.push(cell)
    }
  }

  runs
}

// Stacks the runs that have the same two ends. They merge best when they come in reading order.
pub fn join_down(runs: [Bounds]) -> List<Bounds> {
  claim if are_nonempty(runs) { are_nonempty(result) }
  claim every x: Int {
    every y: Int { times_covered(result, x, y) == times_covered(runs, x, y) }
  }

  var stacks = List<Bounds>(), latest_by_left_edge = Map<u16, Size>()
  for run in runs {
    if latest_by_left_edge.get(run.left) is some(index) and is_just_above(stacks[index], run) {
      stacks[index].bottom = run.bottom
    } else {
      latest_by_left_edge[run.left] = stacks.size
      stacks.push(run)
    }
  }

  stacks
}

fn is_just_left_of(a: Bounds, b: Bounds) -> Bool {
  a.top == b.top and a.bottom == b.bottom and a.right == b.left and a.left <= b.left <= b.right
}

fn is_just_above(a: Bounds, b: Bounds) -> Bool {
  a.left == b.left and a.right == b.right and a.bottom == b.top and a.top <= b.top <= b.bottom
}

pub spec fn times_covered(areas: [Bounds], x: Int, y: Int) -> Int {
  areas.count(area => area.has(x, y))
}

pub spec fn are_nonempty(areas: [Bounds]) -> Bool {
  every area in areas { not area.is_empty() }
}
