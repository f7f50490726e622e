// Keeps the images and fonts that the cells refer to by id.

import ./catalog { Catalog }
import ./font { Font }
import ./image { Image }

pub data Assets { images: Catalog<Image>, fonts: Catalog<Font> }

pub fn Assets.new() -> Assets {
  Assets { images: Catalog<Image>.new(), fonts: Catalog<Font>.new() }
}

pub fn Assets.drop_unused(edit self) {
  @images.drop_unused()
  @fonts.drop_unused()
}
