// The page's state, and the loop that moves it.
import storage
import ./clamps { Clamps, Eyelet, Setting }
import ./cutout { Cutout }
import ./detail { Detail }
import ./figure { figure }
import ./mirror { Mirror, Syrup, palm, poke_depth }
import ./outfit { Outfit }
import ./racks { Pick }
import ./scene { Distance, Scene, center_ray_count, furthest, nearest }
import ./sheet { Grip }
import ./vector { Point }

pub var glass = Mirror()
pub var distance: Distance = 1.9
pub var syrup: Syrup = 0
pub var is_frozen = false

var detail = Detail()

// Everything that the page shows of the mirror is worked out from this.
pub live current = Scene { surface: @glass.surface(), distance: @distance }

live saved_outfit = storage.slot("outfit", Outfit {})
pub live worn = @saved_outfit.value
pub live cutout = Cutout(figure(@worn))

// From the top of the mirror down, which is how they're numbered.
pub live heads = @current.heads().reversed()

pub live is_moving = not @glass.is_still and not @is_frozen

// At rest, the whole picture is as fine as the head counter's rays.
pub live picture_rows = if @is_moving { @detail.rows() } else { center_ray_count }

task wobble {
  run while @is_moving

  var last_frame = await Window.next_frame()
  loop {
    now = await Window.next_frame()

    // A hidden tab gets no frames, so a long gap counts as a short one.
    @glass.advance(min(now - last_frame, 250.0) / 1000.0, syrup: @syrup)
    @detail.note_frame(now - last_frame)
    last_frame = now
  }
}

// The page opens with a poke, to show what the mirror does. No pointer has this id.
const greeting_hand = -200

task greet {
  if Window.matches_media("(prefers-reduced-motion: reduce)") { return }
  hold(greeting_hand, palm(Point { x: 0.0, y: 1.2 }, -poke_depth))
  await sleep(1500ms)
  lift(greeting_hand)
}

// The picks go on over the newest saved outfit, which may be another tab's.
pub fn wear(picks: [Pick]) {
  @saved_outfit.change(it => {
    for pick in picks { pick.put_on(edit it) }
  })
}

pub fn set_syrup(thickness: Syrup) { @syrup = thickness }
pub fn toggle_freeze() { @is_frozen = not @is_frozen }

// Doing anything new to a frozen mirror thaws it. A hand that was already on it doesn't, so that a
// press can be frozen and then let go.
pub fn hold(id: Int, grip: Grip) {
  if @glass.grip_of(id) is none { @is_frozen = false }
  @glass.hold(id, grip)
}

pub fn shake() {
  @is_frozen = false
  @glass.shake()
}

pub fn lift(id: Int) { @glass.lift(id) }

// A button or a key that's let go in another window is never reported.
task let_go_on_leaving {
  loop {
    await Window.wait_for(["blur"])
    for id in @glass.hands.map(hand => hand.id) { lift(id) }
  }
}

pub fn stand_at(wanted: F64) { @distance = wanted.round_to(2).clamp(nearest, furthest) }

pub fn set_clamps(clamps: Clamps) {
  @is_frozen = false
  @glass.set_clamps(clamps)
}

pub fn toggle_clamp(eyelet: Eyelet) { set_clamps(@glass.clamps.toggled(eyelet)) }

// As with a hand on the sheet, one that was already on the clamp doesn't thaw the mirror.
pub fn adjust_clamp(eyelet: Eyelet, setting: Setting, was_held: Bool) {
  if not was_held { @is_frozen = false }
  @glass.set_clamps(@glass.clamps.adjusted(eyelet, setting))
}
