// Says where a text goes in a box that has room to spare.

pub type Horizontal = left | center | right
pub type Vertical = top | middle | bottom

// Returns how far from the box's left edge a line starts. One that's too wide starts at that edge.
pub fn Horizontal.offset(self, box_width: Int, line_width: Int) -> Int {
  if line_width >= box_width { return 0 }
  match self {
    :left => 0
    :center => (box_width - line_width) / 2
    :right => box_width - line_width
  }
}

// Returns how far from the box's top edge its lines start. Ones that are too tall start at that
// edge.
pub fn Vertical.offset(self, box_height: Int, text_height: Int) -> Int {
  if text_height >= box_height { return 0 }
  match self {
    :top => 0
    :middle => (box_height - text_height) / 2
    :bottom => box_height - text_height
  }
}
