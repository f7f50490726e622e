// Keeps the images that the cells refer to by id.

import ./catalog { Catalog }
import ./image { Image }

pub data Assets { images: Catalog<Image> }

pub fn Assets.new() -> Assets { Assets { images: Catalog<Image>.new() } }

pub fn Assets.drop_unused(edit self) { @images.drop_unused() }
