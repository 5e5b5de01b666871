// Each part runs from 0 to 255.
pub data Color { red: F64 = 0.0, green: F64 = 0.0, blue: F64 = 0.0 }
pub Color is vector

pub const white = hex(0xfffdf7)
pub const red = hex(0xe8283c)
pub const gold = hex(0xf6c453)

pub fn hex(code: Int) -> Color {
  Color { red: F64(code >> 16), green: F64((code >> 8) & 255), blue: F64(code & 255) }
}

pub fn Color.toward(self, other: Color, share: F64) -> Color { self + (other - self) * share }

pub fn Color.css(self) -> Text { "rgb({@red.round()} {@green.round()} {@blue.round()})" }
