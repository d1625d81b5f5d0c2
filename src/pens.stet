// The pack of felt-tips.
import ./canvas { Color, rgb }

pub data Pen { color: Color, width: F64 }

// Outlines are plum and not black, so that they can still get darker where they overlap.
pub const plum: Color = rgb(0x58386a)
pub const red: Color = rgb(0xf8685e)
pub const pink: Color = rgb(0xffa4bc)
pub const orange: Color = rgb(0xffa548)
pub const yellow: Color = rgb(0xffe055)
pub const cream: Color = rgb(0xfff0c0)
pub const green: Color = rgb(0x74cf6c)
pub const teal: Color = rgb(0x58cdc6)
pub const blue: Color = rgb(0x72aaf5)
pub const violet: Color = rgb(0xb68cee)
pub const brown: Color = rgb(0xb98058)
pub const tan: Color = rgb(0xf0c688)
pub const biscuit: Color = rgb(0xf8c868)
pub const school_blue: Color = rgb(0x8496e0)
pub const gray: Color = rgb(0xc6c8d4)

pub const outline: Pen = Pen { color: plum, width: 5.5 }
pub const detail: Pen = Pen { color: plum, width: 3.6 }

pub fn Pen.scaled(self, factor: F64) -> Pen { Pen { color: @color, width: @width * factor } }
