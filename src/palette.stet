// The colors and inks that several parts of the screen share.
import ./canvas { Color, Ink }

pub const white: Color = 231
pub const card: Color = 237
pub const balloon: Color = 201

pub const bold_white = Ink { color: white, bold: true }
pub const heading = Ink { color: 221, bold: true }
