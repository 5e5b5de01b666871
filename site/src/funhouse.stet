// The page's state, and the loop that moves it.
import storage
import ./clamps { Clamps, Eyelet, Setting }
import ./cutout { Cutout }
import ./detail { Detail }
import ./figure { figure }
import ./mirror { Mirror, Syrup, palm, poke_depth }
import ./outfit { Height, Outfit }
import ./racks { Pick }
import ./record { Record, Viewpoint }
import ./scene { Distance, center_ray_count, furthest, nearest }
import ./sheet { Grip }
import ./vector { Point }

// The mirror as it is now, which a rewind leaves alone until it's thawed.
var glass = Mirror()

pub var distance: Distance = 1.9
pub var syrup: Syrup = 0
pub var is_frozen = false

live saved_outfit = storage.slot("outfit", Outfit {})
pub live worn = @saved_outfit.value
pub live cutout = Cutout(figure(@worn))

live viewpoint = Viewpoint { distance: @distance, height: @worn.height }

pub var past = Record(@viewpoint)
pub var has_moved = false

// The moment that the visitor has rewound to, from then until the thaw. It may be the newest.
var chosen: Int? = none

// A hand that may be down for a while before it does anything, unlike one on the front. A clamp's
// slider counts as one hand, whichever pointers are on it.
pub type Hand = in_side_view(id: Int) | on_slider(Eyelet)

// A hand is here from when it lands until it lifts.
var has_taken_hold = Map<Hand, Bool>()

var detail = Detail()

pub live moment = @chosen else @past.newest()
pub live is_rewound = @moment < @past.newest()
live shown = if @is_rewound { @past.moments[@moment].mirror } else { @glass }

// Everything that the page shows of the mirror is worked out from these.
pub live current = @viewpoint.scene(@shown)
pub live clamps = @shown.clamps

// From the top of the mirror down, which is how they're numbered.
pub live heads = @current.heads().reversed()

// Each remembered moment's count, and whether they're all up to date with the figure.
pub live head_counts = @past.moments.map(moment => moment.head_count)
pub live is_counted = @past.is_counted_from(@viewpoint)

pub live is_moving = not @glass.is_still and not @is_frozen

// At rest, the whole picture is as fine as the head counter's rays.
pub live picture_rows = if @is_moving { @detail.rows() } else { center_ray_count }

task wobble {
  run while @is_moving

  var last_frame = await Window.next_frame()
  loop {
    now = await Window.next_frame()

    // A hidden tab gets no frames, so a long gap counts as a short one.
    frame = Duration.from_float_seconds(min(now - last_frame, 250.0) / 1000.0)
      else panic("a frame's time is finite")
    @past.follow(edit @glass, frame, @syrup, @viewpoint)
    @has_moved = true
    @detail.note_frame(now - last_frame)
    last_frame = now
  }
}

// Counting a whole record again would hold up many frames. So it waits until the figure has
// stopped, and then does a little at a time.
task recount {
  restart on @viewpoint

  await sleep(100ms)
  while not @is_counted {
    @past.recount(@viewpoint, 100)
    await sleep(1ms)
  }
}

pub fn finish_counting() {
  if not @is_counted { @past.recount(@viewpoint, @past.moments.size) }
}

// The page opens with a poke, to show what the mirror does. No pointer has this id.
const greeting_hand = -200

task greet {
  if Window.matches_media("(prefers-reduced-motion: reduce)") { return }
  grip_from_front(greeting_hand, palm(Point { x: 0.0, y: 1.2 }, -poke_depth))
  await sleep(1500ms)
  release_grip(greeting_hand)
}

// The picks go on over the newest saved outfit, which may be another tab's.
pub fn wear(picks: [Pick]) {
  @saved_outfit.change(it => {
    for pick in picks { pick.put_on(edit it) }
  })
}

// A save can fail and bring up a notice, so there's none if the newest outfit is that tall already.
pub fn set_height(height: Height) {
  @saved_outfit.read_again()
  if @worn.height != height { wear([Pick { rack: :height, position: Int(height) }]) }
}

pub fn set_syrup(thickness: Syrup) { @syrup = thickness }

pub fn stand_at(wanted: F64) { @distance = wanted.round_to(2).clamp(nearest, furthest) }

// A step past either end stops there.
pub fn rewind_to(wanted: Int) {
  @chosen = wanted.clamp(0, @past.newest())
  @is_frozen = true

  // No hand that's down during a rewind thaws the mirror, even one that has yet to move.
  for hand in @has_taken_hold.keys() { @has_taken_hold[hand] = true }
}

// Unlike Freeze, this counts as a rewind, to the moment that's shown.
pub fn stop_here() { rewind_to(@moment) }

pub fn step(moments: Int) { rewind_to(@moment + moments) }
pub fn find_most_heads() { rewind_to(@past.most_heads(@viewpoint)) }

// All that thaws the mirror is from here on. Freeze, a shake and a new set of clamps always do. A
// hand does only as it takes hold, so that a dent can be frozen and then let go.
fn thaw() {
  if @is_rewound { @past.play_on(edit @glass, @moment) }
  @chosen = none
  @is_frozen = false
}

pub fn toggle_freeze() {
  if @is_frozen { thaw() } else { @is_frozen = true }
}

pub fn shake() {
  thaw()
  @glass.shake()
}

pub fn set_clamps(wanted: Clamps) {
  thaw()
  @glass.set_clamps(wanted)
}

pub fn toggle_clamp(eyelet: Eyelet) { set_clamps(@clamps.toggled(eyelet)) }

pub fn land(hand: Hand) {
  @has_taken_hold[hand] = match hand {
    // It may turn out to be a scroll, so it takes hold by its first move, and undoes any freeze.
    :in_side_view(_) => false
    // It takes hold as it lands, unless the mirror is frozen. Then it does so by its first turn.
    :on_slider(_) => not @is_frozen
  }
}

pub fn is_down(hand: Hand) -> Bool { @has_taken_hold.has(hand) }
pub fn lift(hand: Hand) { @has_taken_hold.swap_remove(hand) }

// A key turns a slider with no hand down, so it thaws the mirror every time.
fn take_hold(hand: Hand) {
  if @has_taken_hold.get(hand) != true { thaw() }
  if is_down(hand) { @has_taken_hold[hand] = true }
}

// A hand on the front takes hold as it lands, so its grip is all that there is to keep.
pub fn grip_from_front(id: Int, grip: Grip) {
  if grip_of(id) is none { thaw() }
  @glass.hold(id, grip)
}

pub fn grip_from_side(id: Int, grip: Grip) {
  if grip_of(id) is none { take_hold(:in_side_view(id)) }
  @glass.hold(id, grip)
}

pub fn grip_of(id: Int) -> Grip? { @glass.grip_of(id) }
pub fn release_grip(id: Int) { @glass.lift(id) }

pub fn release_every_grip() {
  for id in @glass.hands.map(hand => hand.id) { release_grip(id) }
}

// A moment that has been rewound to is never changed.
pub fn turn_clamp(hand: Hand, eyelet: Eyelet, setting: Setting) {
  take_hold(hand)
  if @chosen is none { @glass.set_clamps(@glass.clamps.adjusted(eyelet, setting)) }
}

// A slider that's taken from under a finger never hears it lift.
task lift_from_missing_sliders {
  restart on @clamps

  for eyelet, setting in @clamps.settings {
    if setting is none { lift(:on_slider(eyelet)) }
  }
}
