expect Color(0x123456).argb == 0xff12_3456
expect Color(0x123456).with_alpha(0x80).argb == 0x8012_3456
expect Color(0).is_opaque() and not Color(0).with_alpha(254).is_opaque()

test blend {
  0xff00_0000, 0xffff_ffff, 128 => 0xff80_8080
  0xff00_00ff, 0x00ff_0000, 51  => 0xff33_00cc
  0xffff_ffff, 0xffff_ffff, 7   => 0xffff_ffff
}

test "each channel is the nearest value to the exact mix" (below: [u8; 4], above: [u8; 4]) {
  for alpha in 0..=255 {
    mixed = blend(below.load_le32(0), above.load_le32(0), u8(alpha)).le_bytes()
    expect mixed[3] == 255
    for channel in 0..3 {
      exact = Int(above[channel]) * alpha + Int(below[channel]) * (255 - alpha)
      expect mixed[channel] == (exact + 127) / 255
    }
  }
}
