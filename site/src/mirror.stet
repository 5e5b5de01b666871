// The mirror that a visitor plays with: the sheet, and whatever has hold of it.
import math { tau }
import ./clamps { Clamps }
import ./sheet { Grip, Sheet }
import ./surface { Surface }
import ./vector { Point }

// How deep a press goes, and how far a pull comes out.
pub const poke_depth = 0.14

const arms_reach = 0.22

// More hands than this in one spot would be too stiff for the sheet's steps.
const max_hands = 10

// Even the quickest tap holds on for this many seconds, so that it makes a ripple.
const shortest_touch = 0.14

// A long frame is cut into ticks, so that a tap or a shake is the same at any frame rate.
const longest_tick = 0.02

const shake_seconds = 1.2
const shakes_a_second = 2.5
const shake_depth = 0.055

// At 0 the sheet hangs in air, and at 100 it moves ten times as slowly.
pub type Syrup = Int where 0 <= it <= 100

// The id is that of a pointer, and tells one finger from another.
pub data Hand { id: Int, grip: Grip, seconds_held: F64 = 0.0, is_lifted: Bool = false }

pub type Mirror {
  sheet: Sheet = Sheet(),
  pub readonly hands: List<Hand> = [],
  pub readonly clamps: Clamps = Clamps {},
  shake_left: F64 = 0.0,
  pub readonly is_still: Bool = true,
}
  claim @hands.size <= max_hands

pub fn Mirror.new() -> Mirror { Mirror {} }

pub fn Mirror.surface(self) -> Surface { @sheet.surface }

// A hand that holds one spot at a depth.
pub fn palm(at: Point, depth: F64) -> Grip {
  Grip { at: nearest_on_sheet(at), depth, reach: Point { x: 0.2, y: 0.08 }, strength: 1200.0 }
}

// Two hands that hold the whole width of the sheet at a depth.
pub fn both_hands(y: F64, depth: F64) -> Grip {
  Grip {
    ..palm(Point { x: 0.0, y }, depth.clamp(-arms_reach, arms_reach)),
    reach: Point { x: 2.0, y: 0.08 },
  }
}

// The top of the sheet is on the rod, where there's no give, so a hand stays a little below it.
pub fn nearest_on_sheet(at: Point) -> Point {
  Point {
    x: at.x.clamp(-surface.half_width, surface.half_width),
    y: at.y.clamp(surface.bottom, surface.top - 0.2),
  }
}

// Puts a hand on the sheet, or moves it if it's there already.
pub fn Mirror.hold(edit self, id: Int, grip: Grip) {
  @is_still = false
  if @hands.find_where(hand => hand.id == id) is some(i) {
    if @hands[i].is_lifted { @hands[i] = Hand { id, grip } } else { @hands[i].grip = grip }
  } else if @hands.size < max_hands {
    @hands.push(Hand { id, grip })
  }
}

// The grip of a hand that hasn't been lifted.
pub fn Mirror.grip_of(self, id: Int) -> Grip? {
  @hands.first_where(hand => hand.id == id and not hand.is_lifted)?.grip
}

pub fn Mirror.lift(edit self, id: Int) {
  i = @hands.find_where(hand => hand.id == id) else return
  @hands[i].is_lifted = true
  @is_still = false
}

pub fn Mirror.set_clamps(edit self, clamps: Clamps) {
  @clamps = clamps
  @is_still = false
}

pub fn Mirror.shake(edit self) {
  @shake_left = shake_seconds
  @is_still = false
}

// Everything but the hands goes back to how it was. Those that are down now hold on.
pub fn Mirror.turn_back(edit self, earlier: Mirror) {
  claim @carries_on_from(earlier)
  claim every hand in @hands {
    not hand.is_lifted and (any down in old @hands { identical(hand, down) })
  }

  claim every hand in old @hands {
    hand.is_lifted or (any kept in @hands { identical(hand, kept) })
  }

  hands = @hands.filter(hand => not hand.is_lifted)
  is_still = earlier.is_still and earlier.hands.is_empty() and hands.is_empty()
  self = Mirror { ..earlier, hands, is_still }
}

// The sheet includes its speeds.
pub spec fn Mirror.carries_on_from(self, earlier: Mirror) -> Bool {
  identical(@sheet, earlier.sheet)
    and identical(@clamps, earlier.clamps)
    and identical(@shake_left, earlier.shake_left)
}

// Lets `seconds` pass on the visitor's clock. The sheet has a clock of its own, which syrup slows.
pub fn Mirror.advance(edit self, seconds: F64, syrup: Syrup = 0) {
  var left = seconds
  while left > 0.0 {
    @tick(min(left, longest_tick) * @pace(syrup))
    left -= longest_tick
  }
}

// Syrup slows the sheet less while it's being handled, or it would seem not to answer.
fn Mirror.pace(self, syrup: Syrup) -> F64 {
  pace = (0.1).pow(F64(syrup) / 100.0)
  if @hands.is_empty() and @shake_left <= 0.0 { pace } else { pace.sqrt() }
}

fn Mirror.tick(edit self, seconds: F64) {
  @hands.retain(hand => not hand.is_lifted or hand.seconds_held < shortest_touch)
  for edit hand in @hands { hand.seconds_held += seconds }
  @sheet.advance(seconds, @grips())
  @shake_left = max(0.0, @shake_left - seconds)
  @is_still = @sheet.is_settled and @shake_left <= 0.0 and not @hands.any(hand => hand.is_lifted)
}

fn Mirror.grips(self) -> List<Grip> {
  var grips = @hands.map(hand => hand.grip) + @clamps.grips()
  if @shake_left > 0.0 {
    swing = (tau * shakes_a_second * @shake_left).sin()
    grips.push(both_hands(surface.bottom, shake_depth * swing))
  }

  grips
}
