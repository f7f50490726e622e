part of changes

// A way to look at a scene: in just a part of one cell, and ignoring the glyphs that start on some
// lines. The two frames look the same through each view that no change is seen in.
spec data View { column: Int, region: Bounds, ignored: Slices }

spec fn View.of_marks(self, marks: [Mark], grid: Grid) -> [Mark] {
  marks.filter(mark => not (mark.paint is :glyph(_) and grid.has_line(@ignored, mark.area.top)))
}

spec fn View.of_command(self, scene: Scene, command: Command) -> [Mark] {
  opaque

  @of_marks(cropped(scene.marks_of(command), @region), scene.grid)
}

// Looks at the first `count` of the commands in `indexes`.
spec fn View.of_commands(self, scene: Scene, indexes: [Int], count: Int) -> [Mark] {
  index = indexes.get(count - 1) else return []
  beneath = @of_commands(scene, indexes, count - 1)
  command = scene.frame.commands.get(index) else return beneath
  beneath + @of_command(scene, command)
}

// Whether a glyph in an area could be seen.
spec fn View.heeds(self, area: Bounds, grid: Grid) -> Bool {
  part = area.intersection(@region)
  not part.is_empty()
    and any y in Int(part.top)..Int(part.bottom) { not grid.has_line(@ignored, y) }
}

spec fn Changes.spares(self, view: View) -> Bool {
  opaque

  region = view.region
  shapes = @shapes.get(view.column) else return false
  is_aside = max(region.left, @left) >= min(region.right, @right)
  has_no_shape = every y in Int(region.top)..Int(region.bottom) { not @grid.has_line(shapes, y) }
  has_no_text = every slice in 0..32 {
    has_slice(view.ignored, slice) or not has_slice(@lines, slice)
  }

  region.is_part_of(@grid.cell(view.column, @row)) and (is_aside or (has_no_shape and has_no_text))
}

spec fn is_same_inside(a: Bounds, b: Bounds, region: Bounds) -> Bool {
  a.intersection(region) == b.intersection(region) or not (a.overlaps(region) or b.overlaps(region))
}

// Whether each difference between the starts of two rows of commands has been added.
spec fn Changes.has_differences(
  self,
  last: Scene,
  old_count: Int,
  next: Scene,
  new_count: Int,
) -> Bool {
  every view: View {
    if @spares(view) {
      view.of_commands(last, last.reaching(@row), old_count)
        == view.of_commands(next, next.reaching(@row), new_count)
    }
  }
}

// The cells beside the strip can be skipped.
pub proof fn skipped_cell_is_same(changes: Changes, last: Scene, next: Scene, column: Int) {
  spec cell = changes.grid.cell(column, changes.row)

  require changes.is_between(last, next), 0 <= column < changes.grid.columns
  require not changes.includes(column)

  claim last.list_in(cell) == next.list_in(cell)

  view = View { column, region: cell, ignored: 0 }
  prove changes.spares(view)
  view_shows_list(view, last, changes.row)
  view_shows_list(view, next, changes.row)
}

// So can each part of a cell that has no stale slice, which may be all of it.
pub proof fn skipped_lines_are_same(
  changes: Changes,
  last: Scene,
  next: Scene,
  column: Int,
  ink: Slices,
  region: Bounds,
) {
  spec grid = changes.grid
  spec cell = grid.cell(column, changes.row)

  require changes.is_between(last, next), 0 <= column < grid.columns, region.is_part_of(cell)
  require is_inked(last.list_in(cell), ink, grid), is_inked(next.list_in(cell), ink, grid)
  require every y in Int(region.top)..Int(region.bottom) {
    not grid.has_line(changes.stale_slices(column, ink), y)
  }

  claim last.list_in(region) == next.list_in(region)

  view = View { column, region, ignored: changes.lines }
  prove changes.spares(view)
  view_shows_list(view, last, changes.row)
  view_shows_list(view, next, changes.row)
  view_ignores_nothing(view, last, cell, ink)
  view_ignores_nothing(view, next, cell, ink)
}

pub proof fn whole_row_is_stale(changes: Changes, column: Int, ink: Slices) {
  spec area = changes.grid.whole_row(changes.row)

  require changes.is_whole_row(), 0 <= column < changes.grid.columns

  claim every y in Int(area.top)..Int(area.bottom) {
    changes.grid.has_line(changes.stale_slices(column, ink), y)
  }

  prove every y in Int(area.top)..Int(area.bottom) {
    changes.grid.has_line(changes.shapes[column], y)
  }
}

// A view doesn't see a line of text if it ignores all that it has of the line's reach.
proof fn line_is_unseen(scene: Scene, command: Command, reach: Bounds) {
  require command.content is :line(line) and scene.frame.has_line(line)
  require reach == scene.frame.reach_of(command)
  claim every view: View {
    view.of_command(scene, command).is_empty() or view.heeds(reach, scene.grid)
  }

  marks = scene.marks_of(command)
  prove every view: View {
    view.of_command(scene, command).is_empty() or view.heeds(reach, scene.grid)
  } by {
    glyphs_are_unseen(marks, reach, view, scene.grid)
  }
}

proof fn glyphs_are_unseen(marks: [Mark], reach: Bounds, view: View, grid: Grid) {
  require every mark in marks { mark.paint is :glyph(_) and mark.area.is_part_of(reach) }
  claim view.of_marks(cropped(marks, view.region), grid).is_empty() or view.heeds(reach, grid)

  if marks.size > 0 {
    glyphs_are_unseen(marks[..marks.size - 1], reach, view, grid)
  }
}

proof fn view_ignores_nothing(view: View, scene: Scene, cell: Bounds, ink: Slices) {
  require view.region.is_part_of(cell), is_inked(scene.list_in(cell), ink, scene.grid)
  require every y in Int(view.region.top)..Int(view.region.bottom) {
    not scene.grid.has_line(view.ignored & ink, y)
  }

  claim view.of_marks(scene.list_in(view.region), scene.grid) == scene.list_in(view.region)

  cell_list.list_in_part(scene.marks(scene.frame.commands.size), cell, view.region)
  part_is_inked(scene.list_in(cell), view.region, ink, scene.grid)
  prove every mark in scene.list_in(view.region) {
    if mark.paint is :glyph(_) {
      mark.area.is_part_of(view.region) and scene.grid.has_line(ink, mark.area.top)
    }
  }
}

proof fn part_is_inked(marks: [Mark], region: Bounds, ink: Slices, grid: Grid) {
  require is_inked(marks, ink, grid)
  claim is_inked(list_in(marks, region), ink, grid)

  if marks.size > 0 { part_is_inked(marks[..marks.size - 1], region, ink, grid) }
}

proof fn view_shows_list(view: View, shown: Scene, row: Int) {
  require view.region.is_part_of(shown.grid.whole_row(row))

  spec indexes = shown.reaching(row)
  spec black = Mark { area: view.region, paint: :fill(background) }
  claim view.of_marks(shown.list_in(view.region), shown.grid)
    == list_in([black] + view.of_commands(shown, indexes, indexes.size), view.region)

  list_from_row(shown, row, view.region)
  view_of_parts(view, shown, indexes, indexes.size)
  view_of_list(view, [black] + shown.parts_at(indexes, view.region), shown.grid)
}

proof fn view_of_parts(view: View, scene: Scene, indexes: [Int], count: Int) {
  require 0 <= count <= indexes.size
  claim view.of_commands(scene, indexes, count)
    == view.of_marks(scene.parts_at(indexes[..count], view.region), scene.grid)

  if count > 0 { view_of_parts(view, scene, indexes, count - 1) }
}

// A glyph hides nothing, so ignoring one uncovers nothing.
proof fn view_of_list(view: View, marks: [Mark], grid: Grid) {
  require every mark in marks { mark.area.is_part_of(view.region) }
  claim view.of_marks(list_in(marks, view.region), grid)
    == list_in(view.of_marks(marks, grid), view.region)

  if marks.last() is some(top) {
    rest = marks[..marks.size - 1]
    prove view.of_marks(marks, grid) == view.of_marks(rest, grid) + view.of_marks([top], grid)
    view_of_list(view, rest, grid)
  }
}

// Whether a row gets the same from the command at one index of each frame. A frame's commands from
// its `end` on count as missing.
spec fn is_same_in_row(
  last: Scene,
  old_end: Int,
  next: Scene,
  new_end: Int,
  at: Int,
  row: Int,
) -> Bool {
  earlier = if at < old_end { last.frame.commands.get(at) } else { none }
  later = if at < new_end { next.frame.commands.get(at) } else { none }
  if earlier is some(a) and later is some(b) and last.marks_of(a) == next.marks_of(b) {
    return true
  }

  not (earlier is some(c) and last.grid.reaches(c.area, row))
    and not (later is some(d) and next.grid.reaches(d.area, row))
}

proof fn skipped_row_is_same(last: Scene, old_end: Int, next: Scene, new_end: Int, row: Int) {
  spec (before, after) = (last.frame.commands, next.frame.commands)
  spec area = last.grid.whole_row(row)

  require last.grid == next.grid, 0 <= old_end <= before.size, 0 <= new_end <= after.size
  require before.size - old_end == after.size - new_end
  require every at in old_end..before.size {
    last.marks_of(before[at]) == next.marks_of(after[at - old_end + new_end])
  }

  require every at in 0..max(old_end, new_end) {
    is_same_in_row(last, old_end, next, new_end, at, row)
  }

  claim last.list_in(area) == next.list_in(area)

  starts_are_same(last, old_end, next, new_end, max(old_end, new_end), row)
  ends_are_same(last, old_end, next, new_end, before.size - old_end, area)
  if area.is_empty() {
    prove list_in(last.marks(before.size), area).first() is none,
      list_in(next.marks(after.size), area).first() is none
  } else {
    cell_list.list_in_part(last.marks(before.size), area, area)
    cell_list.list_in_part(next.marks(after.size), area, area)
  }
}

proof fn starts_are_same(
  last: Scene,
  old_end: Int,
  next: Scene,
  new_end: Int,
  count: Int,
  row: Int,
) {
  spec area = last.grid.whole_row(row)

  require last.grid == next.grid, count >= 0
  require 0 <= old_end <= last.frame.commands.size, 0 <= new_end <= next.frame.commands.size
  require every at in 0..count { is_same_in_row(last, old_end, next, new_end, at, row) }

  claim cropped(last.marks(min(count, old_end)), area)
    == cropped(next.marks(min(count, new_end)), area)

  if count > 0 {
    starts_are_same(last, old_end, next, new_end, count - 1, row)
    prove is_same_in_row(last, old_end, next, new_end, count - 1, row)
    if count <= old_end { add_to_row(last, count - 1, row) }
    if count <= new_end { add_to_row(next, count - 1, row) }
  }
}

proof fn add_to_row(scene: Scene, at: Int, row: Int) {
  require 0 <= at < scene.frame.commands.size

  spec (command, area) = (scene.frame.commands[at], scene.grid.whole_row(row))
  claim cropped(scene.marks(at + 1), area)
    == cropped(scene.marks(at), area) + cropped(scene.marks_of(command), area)
  claim scene.grid.reaches(command.area, row) or cropped(scene.marks_of(command), area).is_empty()

  cell_list.crop_joined(scene.marks(at), scene.marks_of(command), area)
}

proof fn ends_are_same(
  last: Scene,
  old_start: Int,
  next: Scene,
  new_start: Int,
  count: Int,
  area: Bounds,
) {
  spec (before, after) = (last.frame.commands, next.frame.commands)

  require count >= 0, 0 <= old_start <= before.size - count, 0 <= new_start <= after.size - count
  require cropped(last.marks(old_start), area) == cropped(next.marks(new_start), area)
  require every at in old_start..old_start + count {
    last.marks_of(before[at]) == next.marks_of(after[at - old_start + new_start])
  }

  claim cropped(last.marks(old_start + count), area) == cropped(next.marks(new_start + count), area)

  if count > 0 {
    (old_at, new_at) = (old_start + count - 1, new_start + count - 1)
    ends_are_same(last, old_start, next, new_start, count - 1, area)
    cell_list.crop_joined(last.marks(old_at), last.marks_of(before[old_at]), area)
    cell_list.crop_joined(next.marks(new_at), next.marks_of(after[new_at]), area)
  }
}
