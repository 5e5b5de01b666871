// The clamps. Each fastens to an eyelet on the sheet's edge, and holds that whole row at a depth.
import ./sheet { Grip }
import ./vector { Point }

pub const eyelet_count = 7
const lowest_eyelet = 0.5
const eyelet_gap = 0.2

// Eyelets are numbered from the bottom.
pub type Eyelet = Int where 0 <= it < eyelet_count

// How far out into the room a clamp holds the sheet, in centimeters.
pub const max_setting = 15
pub type Setting = Int where -max_setting <= it <= max_setting

const first_setting = -10

// An eyelet has one clamp or none, so two clamps can never fight over a row.
pub data Clamps { settings: [Setting?; eyelet_count] = [none; eyelet_count] }

pub fn eyelet_y(eyelet: Eyelet) -> F64 { lowest_eyelet + F64(eyelet) * eyelet_gap }

pub fn nearest_eyelet(y: F64) -> Eyelet {
  ((y - lowest_eyelet) / eyelet_gap).round().to_int_clamped(0, eyelet_count - 1)
}

pub fn nearest_setting(depth: F64) -> Setting {
  (depth * 100.0).round().to_int_clamped(-max_setting, max_setting)
}

pub fn Clamps.is_empty(self) -> Bool { @settings.all(setting => setting is none) }

pub fn Clamps.toggled(take self, eyelet: Eyelet) -> Clamps {
  @settings[eyelet] = if @settings[eyelet] is none { first_setting } else { none }
  self
}

// This changes nothing if the clamp has been taken off.
pub fn Clamps.adjusted(take self, eyelet: Eyelet, setting: Setting) -> Clamps {
  if @settings[eyelet] is not none { @settings[eyelet] = setting }
  self
}

pub fn Clamps.heights(self) -> List<F64> { @grips().map(grip => grip.at.y) }

pub fn Clamps.grips(self) -> List<Grip> {
  var grips = List<Grip>()
  for eyelet, fastened in @settings {
    setting = fastened else continue
    grips.push(Grip {
      at: Point { x: 0.0, y: eyelet_y(eyelet) },
      depth: F64(setting) / 100.0,
      reach: Point { x: 10.0, y: 0.04 },
      strength: 5000.0,
    })
  }

  grips
}
