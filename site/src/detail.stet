// How finely a moving picture is traced. It gets coarser when frames come late, and then creeps
// back.

const coarsest = 240.0
const finest = 640.0

// In milliseconds. It's a little more than a frame of a 60 Hz screen.
const late_frame = 24.0

pub type Detail { level: F64 = 400.0 }

pub fn Detail.new() -> Detail { Detail {} }

// The rows change in steps, since a picture that's resized at every frame would shimmer.
pub fn Detail.rows(self) -> Int { (@level / 40.0).round().to_int_clamped() * 40 }

pub fn Detail.note_frame(edit self, milliseconds: F64) {
  wanted = if milliseconds > late_frame { @level * 0.96 } else { @level + 0.3 }
  @level = wanted.clamp(coarsest, finest)
}

test "a slow device gets a coarser picture, and a fast one a finer" {
  var detail = Detail()
  for _ in 0..30 { detail.note_frame(33.0) }
  expect detail.rows() == 240
  for _ in 0..2000 { detail.note_frame(16.7) }
  expect detail.rows() == 640
}
