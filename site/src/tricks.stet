// Some classic funhouse mirrors. Each is only a set of clamps and a place to stand, and was made
// for a figure of Medium height.
import ./clamps { Clamps, Setting, eyelet_count }
import ./scene { Distance }

// The settings go from the bottom of the sheet to the top.
pub table Trick | label: Str    | distance: Distance | settings: [Setting?; eyelet_count] {
  beanpole      | "Beanpole"    | 1.3                | [6, 1, -2, -4, -5, -5, -4]
  big_head      | "Big head"    | 1.3                | [-12, none, -4, -3, -4, -4, -3]
  upside_down   | "Upside down" | 2.7                | [15, 1, -8, -13, -15, -14, -10]
  melted        | "Melted legs" | 1.5                | [3, 0, 0, none, none, none, none]
  triplets      | "Triplets"    | 1.9                | [none, none, none, -7, -11, -9, none]
  totem         | "Totem pole"  | 2.4                | [11, 2, -1, -6, -6, -8, -5]
}

pub fn Trick.clamps(self) -> Clamps { Clamps { settings: @settings } }
