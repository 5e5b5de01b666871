// What the figure can wear.
import json { Json }
import ./color { Color, hex }

pub table Hat | label: Str {
  bare        | "No hat"
  topper      | "Top hat"
  party       | "Party hat"
  crown       | "Crown"
  bunny       | "Bunny ears"
}

pub table Hair | label: Str {
  tuft         | "Tuft"
  curls        | "Curls"
  bob          | "Bob"
  bunches      | "Bunches"
  spikes       | "Spikes"
}

pub table Face | label: Str {
  plain        | "Just a grin"
  clown        | "Clown nose"
  glasses      | "Glasses"
  mustache     | "Mustache"
  shades       | "Shades"
}

pub table Top | label: Str {
  stripes     | "Stripes"
  star        | "Star shirt"
  ringmaster  | "Ringmaster's coat"
  braces      | "Suspenders"
  ruff        | "Clown suit"
}

pub table Legs | label: Str {
  socks        | "Long socks"
  jeans        | "Jeans"
  tutu         | "Tutu"
  boots        | "Rain boots"
  baggy        | "Baggy pants"
}

// `rise` is how much longer the legs are than at Medium.
pub table Height | label: Str   | rise: F64 {
  pint_sized     | "Pint-sized" | -0.4
  short          | "Short"      | -0.2
  medium         | "Medium"     | 0.0
  tall           | "Tall"       | 0.15
  towering       | "Towering"   | 0.3
}

pub table Pose | label: Str {
  easy         | "At ease"
  wave         | "Waving"
  hooray       | "Hooray"
  hips         | "Hands on hips"
  wide         | "Arms wide"
}

pub table Dye | label: Str | color: Color {
  yellow      | "Yellow"   | hex(0xffc928)
  red         | "Red"      | hex(0xe8283c)
  pink        | "Pink"     | hex(0xff7ac2)
  purple      | "Purple"   | hex(0x8b46e0)
  blue        | "Blue"     | hex(0x2463eb)
}

pub table Skin | label: Str   | color: Color {
  pale         | "Pale"       | hex(0xffdcc2)
  tan          | "Tan"        | hex(0xeeb080)
  brown        | "Brown"      | hex(0xbd7c4c)
  deep         | "Deep brown" | hex(0x86522f)
  martian      | "Martian"    | hex(0x9be04f)
}

pub data Outfit {
  hat: Hat = :party,
  hair: Hair = :curls,
  face: Face = :plain,
  top: Top = :stripes,
  legs: Legs = :socks,
  height: Height = :medium,
  pose: Pose = :wave,
  dye: Dye = :yellow,
  skin: Skin = :tan,
}

Outfit is Json
