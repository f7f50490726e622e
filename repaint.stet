// Lets a program describe its whole screen in every frame, and repaints only the cells whose
// drawing commands have changed.

pub module

import ./src/color
import ./src/geometry

pub type Rgb = color.Rgb

pub type Color = color.Color
pub type Rect = geometry.Rect
