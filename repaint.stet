// Lets a program describe its whole screen in every frame, and repaints only the cells whose
// drawing commands have changed.
//
//     var screen = Screen(1920, 1080)
//
//     // On each tick:
//     var frame = Frame()
//     frame.fill(Rect(0, 0, 1920, 120), Color(0x10284b))
//     for rect in screen.show(frame) { copy_to_display(screen.pixels(), rect) }

pub module

import ./src/alignment
import ./src/builtin_font as builtin
import ./src/color
import ./src/font
import ./src/frame
import ./src/geometry
import ./src/grid
import ./src/image
import ./src/screen

// Holds the pixel buffer, and keeps it up to date with each frame that it's shown.
pub type Screen = screen.Screen

// Records the drawing commands for one tick.
pub type Frame = frame.Frame

pub type Rect = geometry.Rect
pub type Color = color.Color
pub type Image = image.Image
pub type Font = font.Font
pub type Glyph = font.Glyph
pub type FittedText = font.FittedText
pub type Horizontal = alignment.Horizontal
pub type Vertical = alignment.Vertical
pub type WrongSize = image.WrongSize

// The ranges of the numbers that those types are made from.
pub type Side = geometry.Side
pub type CellSize = grid.CellSize
pub type Rgb = color.Rgb
pub type FontScale = builtin.FontScale

// Makes a fixed-width ASCII font, whose characters are 6 * scale pixels wide and whose lines are
// 10 * scale high. Any other character is drawn as a box.
pub fn builtin_font(scale: FontScale = 1) -> Font { builtin.at_scale(scale) }
