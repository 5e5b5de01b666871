// The colors and the shape that the front view and the side view share, for the sheet, its rod and
// its clamps.
import ./surface

pub const outline = "#2b1230"
pub const silver = "#dfe6f5"
pub const steel = "#b9c6de"
pub const gold = "#f6c453"
pub const dark_gold = "#8a5a1c"
pub const clamp_orange = "#ff8a2b"
pub const pure_white = "#ffffff"

// The sheet's edge is drawn in this many straight pieces, which is enough for it to look smooth.
const edge_pieces = 64

// Where those pieces meet, from the hem to the top.
pub const edge_heights =
  List.filled_by(edge_pieces + 1, i => surface.bottom + F64(i) / F64(edge_pieces) * surface.height)
