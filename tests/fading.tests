import repaint { Color, Frame, Image, Rect, Screen }
import ./support/colors { black, blue, green, red, white }
import ./support/model { Picture }

const whole = Rect(0, 0, 64, 32)
const left_cell = Rect(0, 0, 32, 32)

fn plain_image(width: Int, height: Int, argb: u32) -> Image {
  Image(width, height, List.filled(width * height, argb))
}

fn pixels_of(frame: Frame) -> List<u32> {
  var screen = Screen(64, 32)
  _ = screen.show(frame)
  copy screen.pixels()
}

fn image_over(background: Color, image: Image, x: Int, y: Int, opacity: u8) -> Frame {
  var frame = Frame()
  frame.fill(whole, background)
  frame.image(image, x, y, opacity)
  frame
}

fn faded_pixel(background: Color, argb: u32, opacity: u8) -> u32 {
  pixels_of(image_over(background, plain_image(1, 1, argb), 3, 4, opacity))[4 * 64 + 3]
}

test "an opaque pixel is blended by the opacity, and its color isn't scaled" {
  expect faded_pixel(blue, 0xffff_8000, 128) == 0xff80_407f
  expect faded_pixel(blue, 0xffff_8000, 1) == 0xff01_01fe
  expect faded_pixel(blue, 0xffff_8000, 254) == 0xfffe_7f01
  expect faded_pixel(blue, 0xffff_8000, 255) == 0xffff_8000
}

test "a translucent pixel's alpha is scaled, and rounded before it's blended" {
  expect faded_pixel(black, 0x80ff_ffff, 128) == 0xff40_4040
  expect faded_pixel(black, 0x01ff_ffff, 127) == 0xff00_0000
  expect faded_pixel(black, 0x01ff_ffff, 128) == 0xff01_0101
  expect faded_pixel(black, 0xc8c8_c8c8, 100) == 0xff3d_3d3d
}

test "one image can be drawn at several opacities in a frame" {
  image = plain_image(2, 1, white.argb)
  var frame = Frame()
  frame.image(image, 0, 0, opacity: 64)
  frame.image(image, 1, 0, opacity: 128)
  frame.image(image, 5, 0)
  expect pixels_of(frame)[..7]
    == [0xff40_4040, 0xffa0_a0a0, 0xff80_8080, black.argb, black.argb, white.argb, white.argb]
}

test "a faded image is placed and clipped like any other" {
  image = plain_image(50, 1, white.argb)
  var frame = Frame()
  frame.clipped(Rect(2, 0, 38, 1), (edit inside) => inside.image(image, -3, 0, opacity: 51))
  expect pixels_of(frame)
    == List.filled_by(64 * 32, at => if 2 <= at <= 39 { 0xff33_3333 } else { black.argb })
}

test "an opacity of 255 is the same as none, and an image at 0 is left out" {
  image = plain_image(2, 1, each(white.argb, 0x80ff_ffff))
  var first = Frame(), second = Frame(), screen = Screen(64, 32)
  first.image(image, 0, 0)
  second.image(image, 0, 0, opacity: 255)
  second.image(image, 40, 0, opacity: 0)

  _ = screen.show(first)
  expect screen.show(second).is_empty()
}

test "a new opacity repaints the image's cells, and the same one doesn't" {
  image = plain_image(32, 32, white.argb)
  var screen = Screen(64, 32)
  _ = screen.show(Frame())
  for opacity in [u8(1), 2, 254, 255, 254, 0] {
    frame = image_over(black, image, 0, 0, opacity)
    expect screen.show(frame) == [left_cell]
    expect screen.pixels()[0] == black.argb + 0x01_0101 * u32(opacity)
    expect screen.show(frame).is_empty()
  }
}

test "an opaque image hides nothing once it's faded" {
  (cover, opacity) = (plain_image(64, 32, black.argb), each(u8(254), 255))
  var screen = Screen(64, 32)
  _ = screen.show(image_over(red, cover, 0, 0, opacity))
  rects = screen.show(image_over(green, cover, 0, 0, opacity))
  if opacity == 255 {
    expect rects.is_empty() and screen.pixels()[0] == black.argb
  } else {
    expect rects == [whole] and screen.pixels()[0] == 0xff00_0100
  }
}

// An image that's 4 wide is painted a pixel at a time here, and one that's 16 wide in blocks.
test "every alpha at every opacity gives the pixels of an image that's made with the result" {
  (opacity, width) = (u8(each(0..256)), each(4, 16))
  pixels = List.filled_by(256, alpha => (u32(alpha) << 24) | 0xff_8000)
  picture = Picture { width, height: 256 / width, pixels, opacity }
  image = Image(width, picture.height, pixels)
  own = Image(width, picture.height, pixels.map(argb => picture.faded(argb)))

  var faded = Screen(16, 64, 4), made = Screen(16, 64, 4)
  _ = faded.show(image_over(blue, image, 0, 0, opacity))
  _ = made.show(image_over(blue, own, 0, 0, 255))
  expect faded.pixels() == made.pixels()
}
