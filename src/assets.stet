// Keeps the images and fonts that the cells refer to by id.

import ./catalog { Catalog, Id }
import ./font { Font }
import ./image { Image }

pub data Assets { images: Catalog<Image>, fonts: Catalog<Font> }

pub spec fn Assets.pixels_of(self, id: Id) -> [u32] {
  if @images.value_of(id) is some(image) { image.pixels() } else { [] }
}

pub spec fn Assets.coverage_of(self, id: Id) -> [u8] {
  if @fonts.value_of(id) is some(font) { font.coverage() } else { [] }
}

pub fn Assets.new() -> Assets {
  Assets { images: Catalog<Image>.new(), fonts: Catalog<Font>.new() }
}

pub fn Assets.drop_unused(edit self) {
  @images.drop_unused()
  @fonts.drop_unused()
}
