// The colors that tests draw in. Each is opaque, so its `argb` is also the pixel that it gives.

import repaint { Color }

pub const black = Color(0x000000)
pub const white = Color(0xffffff)
pub const red = Color(0xff0000)
pub const green = Color(0x00ff00)
pub const blue = Color(0x0000ff)
