// Sorts a frame's commands into the cells of a grid.

import ./assets { Assets }
import ./catalog { Id }
import ./cell { ImagePaint, Paint }
import ./color { Color }
import ./frame { Frame, PlacedImage }
import ./grid { Grid }

const background = Color(0x000000)

// A frame, with the id of each of its images.
pub type Scene { frame: Frame, image_ids: List<Id> }

pub fn Scene.new(take frame: Frame, edit assets: Assets) -> Scene {
  image_ids = frame.images.map(image => assets.images.intern(image.fingerprint, image))
  Scene { frame, image_ids }
}

pub fn Scene.sort_into(self, edit grid: Grid) {
  grid.add(grid.screen, :fill(background))
  for command in @frame.commands {
    match command.content {
      :fill(color) => grid.add(command.area, :fill(color))
      :image(placed) => grid.add(command.area, @image_paint(placed))
    }
  }
}

// A frame only records an image that reaches the largest screen, so its position fits an i32.
fn Scene.image_paint(self, placed: PlacedImage) -> Paint {
  :image(ImagePaint {
    image: @image_ids[placed.image],
    x: i32(placed.x),
    y: i32(placed.y),
    is_opaque: @frame.images[placed.image].is_opaque,
  })
}
