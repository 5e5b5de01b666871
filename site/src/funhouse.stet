// The page's state, and the loop that moves it.
import storage
import ./clamps { Clamps, Eyelet, Setting }
import ./cutout { Cutout }
import ./detail { Detail }
import ./figure { figure }
import ./mirror { Mirror, Syrup, palm, poke_depth }
import ./outfit { Height, Outfit }
import ./racks { Pick }
import ./record { Record, Viewpoint }
import ./scene { Distance, center_ray_count, furthest, nearest }
import ./sheet { Grip }
import ./vector { Point }

// The mirror as it is now, which a rewind leaves alone until it's thawed.
var glass = Mirror()

pub var distance: Distance = 1.9
pub var syrup: Syrup = 0
pub var is_frozen = false

live saved_outfit = storage.slot("outfit", Outfit {})
pub live worn = @saved_outfit.value
pub live cutout = Cutout(figure(@worn))

live viewpoint = Viewpoint { distance: @distance, height: @worn.height }

pub var past = Record(@viewpoint)
pub var has_moved = false

// The moment that the visitor has rewound to, from then until the thaw. It may be the newest.
var chosen: Int? = none

// If this has changed since a pointer landed, that pointer was down during a rewind.
pub var rewinds = 0

var detail = Detail()

pub live moment = @chosen else @past.newest()
pub live is_rewound = @moment < @past.newest()
live shown = if @is_rewound { @past.moments[@moment].mirror } else { @glass }

// Everything that the page shows of the mirror is worked out from these.
pub live current = @viewpoint.scene(@shown)
pub live clamps = @shown.clamps

// From the top of the mirror down, which is how they're numbered.
pub live heads = @current.heads().reversed()

// Each remembered moment's count, and whether they're all up to date with the figure.
pub live head_counts = @past.moments.map(moment => moment.head_count)
pub live is_counted = @past.is_counted_from(@viewpoint)

pub live is_moving = not @glass.is_still and not @is_frozen

// At rest, the whole picture is as fine as the head counter's rays.
pub live picture_rows = if @is_moving { @detail.rows() } else { center_ray_count }

task wobble {
  run while @is_moving

  var last_frame = await Window.next_frame()
  loop {
    now = await Window.next_frame()

    // A hidden tab gets no frames, so a long gap counts as a short one.
    frame = Duration.from_float_seconds(min(now - last_frame, 250.0) / 1000.0)
      else panic("a frame's time is finite")
    @past.follow(edit @glass, frame, @syrup, @viewpoint)
    @has_moved = true
    @detail.note_frame(now - last_frame)
    last_frame = now
  }
}

// Counting a whole record again would hold up many frames. So it waits until the figure has
// stopped, and then does a little at a time.
task recount {
  restart on @viewpoint

  await sleep(100ms)
  while not @is_counted {
    @past.recount(@viewpoint, 100)
    await sleep(1ms)
  }
}

pub fn finish_counting() {
  if not @is_counted { @past.recount(@viewpoint, @past.moments.size) }
}

// The page opens with a poke, to show what the mirror does. No pointer has this id.
const greeting_hand = -200

task greet {
  if Window.matches_media("(prefers-reduced-motion: reduce)") { return }
  hold(greeting_hand, palm(Point { x: 0.0, y: 1.2 }, -poke_depth))
  await sleep(1500ms)
  lift(greeting_hand)
}

// The picks go on over the newest saved outfit, which may be another tab's.
pub fn wear(picks: [Pick]) {
  @saved_outfit.change(it => {
    for pick in picks { pick.put_on(edit it) }
  })
}

// A save can fail and bring up a notice, so there's none if the newest outfit is that tall already.
pub fn set_height(height: Height) {
  @saved_outfit.read_again()
  if @worn.height != height { wear([Pick { rack: :height, position: Int(height) }]) }
}

pub fn set_syrup(thickness: Syrup) { @syrup = thickness }

pub fn toggle_freeze() {
  if @is_frozen { thaw() } else { @is_frozen = true }
}

fn thaw() {
  if @is_rewound { @past.play_on(edit @glass, @moment) }
  @chosen = none
  @is_frozen = false
}

// A step past either end stops there.
pub fn rewind_to(wanted: Int) {
  @chosen = wanted.clamp(0, @past.newest())
  @is_frozen = true
  @rewinds += 1
}

pub fn step(moments: Int) { rewind_to(@moment + moments) }
pub fn find_most_heads() { rewind_to(@past.most_heads(@viewpoint)) }

pub fn grip_of(id: Int) -> Grip? { @glass.grip_of(id) }

// Doing anything new to a frozen mirror thaws it. A hand that was already on it doesn't, so that a
// press can be frozen and then let go.
pub fn hold(id: Int, grip: Grip, was_down: Bool = false) {
  if not was_down and @glass.grip_of(id) is none { thaw() }
  @glass.hold(id, grip)
}

pub fn shake() {
  thaw()
  @glass.shake()
}

pub fn lift(id: Int) { @glass.lift(id) }

// A button or a key that's let go in another window is never reported.
task let_go_on_leaving {
  loop {
    await Window.wait_for(["blur"])
    for id in @glass.hands.map(hand => hand.id) { lift(id) }
  }
}

pub fn stand_at(wanted: F64) { @distance = wanted.round_to(2).clamp(nearest, furthest) }

pub fn set_clamps(wanted: Clamps) {
  thaw()
  @glass.set_clamps(wanted)
}

pub fn toggle_clamp(eyelet: Eyelet) { set_clamps(@clamps.toggled(eyelet)) }

// As with a hand on the sheet, one that was already on the clamp doesn't thaw the mirror, or
// change a moment that has been rewound to.
pub fn adjust_clamp(eyelet: Eyelet, setting: Setting, was_held: Bool) {
  if not was_held { thaw() }
  if @chosen is none { @glass.set_clamps(@glass.clamps.adjusted(eyelet, setting)) }
}
