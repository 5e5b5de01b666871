# The Floppy Funhouse Mirror

This web page is a toy that shows how a bent mirror works. You poke a hanging sheet of mirror, and
watch your cartoon reflection stretch, split, turn upside down and slowly pull itself together. A
side view shows the rays, and a counter says how many heads you have and which way up each one is.

## Run it

The page is written in Stet, whose pages are experimental, and it has only been tried in Chromium.
You need `stet`, and Node 22.15 or later. From this folder, run:

    stet run --watch

1. Open http://127.0.0.1:8080. The page pokes the mirror once, unless your device asks for less
   motion. When the ripples have died away, the counter reads **1 head**.
2. Press **Triplets**, and let the sheet settle. The counter reads **3 heads**, and lists them as
   "1 ▲ upright", "2 ▼ inverted" and "3 ▲ upright".
3. Press **Upside down**, and let it settle again. There's now **1 head**, which is "1 ▼ inverted".
4. Press **Take off the clamps**. The sheet swings back, and your head ends up "1 ▲ upright".

You can also press, pull, clamp or shake the mirror yourself, with a mouse or with several fingers.
You can dress the figure, move it, slow the ripples with syrup, freeze a good moment, rewind to one
that you missed, and save a photo. From the keyboard, Tab to the mirror, move with the arrow keys
and hold Space.

These commands check the page and build it. The tests need Chromium, and take about ten minutes.

    stet prove           # proves the claims
    stet test            # runs the tests
    stet test --scripts  # also runs the scripts in test/, which need Python 3.10 or later
    stet release         # writes the site to site/dist

## Its rules, and how they're checked

A rule that's proved holds for every input, and one that's only tested holds in the cases that were
tried. The proofs cover how a ray bounces, how heads are counted and labeled, and the arithmetic of
the tags, the record and the strip. The sheet's motion, the painting, the wardrobe and the controls
are only tested, as is anything below that isn't said to be proved.

### The reflection

**Everything seen in the mirror comes from a ray reflected at its current slope.** Each pixel has a
ray from the figure's eye to a point of the sheet, and shows what that ray hits after its bounce.

Each ray bounces once. So the sheet never reflects or hides itself, and it doesn't show hands or
clamps. On a sharp zigzag, some rays pass through a fold, in the side view too, and the picture
shows the room beyond it.

- **It's proved** that a ray bounces at the point of the sheet that it looks at, off the slope that
  the sheet gives for that point, and leaves at the angle at which it came in, to within rounding.
  That covers every ray that the picture, the side view and the counter ask for, from any distance
  between 1 and 2.7 m. However hard the sheet is driven, the nodes that shape it stop 35 cm from
  rest, and it never reaches the figure.
- **It's checked at run time** that a depth or a distance isn't NaN, and that a picture has at least
  160 rows.
- **It's only tested** that the slope is how fast the depth changes, that the page draws the sheet's
  present shape from the chosen height, that a bounced ray finds the right part of the figure or the
  room, and that its color gets to the right pixel. The tests use mirrors that were worked out by
  hand, and compare bent ones with a separate, plain ray tracer in reference.tests.

### The heads

**The head counter equals the separate places along the center line where the head is seen, and
each is labeled upright or inverted from its rays.** The line is sampled by 800 rays, 2 mm apart,
which are the picture's own center column. While the mirror moves, the picture is coarser, apart
from a narrow strip down that line.

The head is the oval of the face, from chin to crown, with whatever is worn over it. Ears, and hair
or a hat outside that oval, don't count. A head that's thrown to one side of the line is seen but
not counted, and a sliver that falls between two rays is neither painted on the line nor counted.
The rim hides eight rays at each end, so a head counts only once it peeps out from under it.

A ray that finds the head has a twin, which meets the mirror a micrometer higher. The ray sees the
head inverted if its twin lands lower, so even a head that's one ray thin has a way up. A pair
that's still joined is one place, so the total can be even. It's marked "folded", and labeled by the
way that most of its rays run, with a tie counting as upright.

- **It's proved** that there's exactly one head for each unbroken run of the center line's rays that
  are clear of the rim and land on the face's oval. A head is labeled inverted just when more of its
  rays see it inverted than upright, and unless it's marked as folded, they all agree. From
  Pint-sized to Towering, the eye is 1, 1.2, 1.4, 1.55 or 1.7 m up, and the oval is centered on it.
- **It's only tested** that a ray and its twin land in the right places, which those proofs take as
  given, and that the face is drawn on that oval. On zigzags and in mid-wobble, the heads and labels
  are compared with what rays eight times as fine find. The finished canvas is read back ray by ray,
  to see that the rim hides just the rays that aren't counted, and that nothing else covers the
  line.

**Every head that's counted has one tag that can be read, with the same number and way up as in the
counter's list.** The tags are all on the right, away from the clamps' controls. Crowded ones spread
up and down, and each one's thread bends to the height of its own head. At the usual size of text,
a booth that's 280 pixels high holds 12 before they shrink.

- **It's proved** that, given the heights of the booth and of a tag, each head gets one place, which
  is inside the booth and wholly below the one before. Tags shrink only if they can't all fit, and
  no more than they have to.
- **It's only tested** that those heights are measured rightly, and that each tag is drawn in its
  place with its words and its thread, level with its head when none is crowded.

### Hands, clamps and syrup

A pointer can drag the sheet and its clamps in the side view too. That takes the whole width of the
sheet out to 22 cm, while a clamp, which the keyboard can also turn, takes it to 15. With Clamp
chosen, the mirror's left edge works just like its right, wherever no control is showing. A trick
replaces any clamps that were set by hand.

A hand holds on as it was if the tool is changed, so a clamp's slider stays until it's let go. The
thickest syrup slows the sheet ten times, but only about three times while it's being handled, so
that it still answers.

### Freezing and thawing

Freeze stops the mirror, and so does using Rewind, Back, Forward or Most heads, even at an end of
the record. **It thaws when you press Freeze again, shake it, change its clamps or take hold of it
afresh.** Dressing the figure, moving it and changing its height all leave it frozen.

A hand that was already on the sheet or a clamp doesn't thaw the mirror, apart from the first of the
known limits. One that's down during a rewind doesn't change what's shown either. If it's still down
at the thaw, it holds the sheet from then on, or turns its clamp when it next moves.

A thaw plays on from the moment that's shown, with its speed, its clamps and the rest of its shake,
but without the hands from back then. The later moments are dropped, as the hint warns. Until the
thaw no moment changes, and "now" brings back what was there.

- **It's proved** that playing on keeps just the moments up to the chosen one, and gives the mirror
  that moment's shape, speed, clamps and shake.
- **It's only tested** that the right things thaw the mirror, that nothing else plays on, that the
  sheet then moves again, and that each hand does as it should meanwhile.

### Rewinding

The record is the last 30 seconds of the sheet's motion, by the visitor's clock. It begins with the
sheet as it first hung, and its controls are disabled until the sheet has moved. Time that's spent
still or frozen doesn't count, and below four frames a second the sheet and its record fall behind
the clock. Syrup doesn't lengthen the record, so its last faint ripples can push out the best
moments, and the clamps from before a trick.

Only the mirror is turned back. So the clamps that it moved in before a trick come back, while the
outfit, height, distance, syrup and tool stay as they are. The picture, the side view, the counter,
the tags and the photo are worked out from one copy of the mirror, and all show the same moment.

**A rewound moment is exactly a shape that the sheet really had, and is the same at each return.**
Each one is a whole copy of the mirror. They're at most 0.02 seconds apart, however long a frame is,
and a copy isn't kept if its neighbors are that close without it.

- **It's proved** that whenever the sheet moves on, the newest moment is the mirror as it then is.
  By the record's own clock, moments are at most 0.02 seconds apart and span at most 30. Adding one
  alters none that are kept, and drops the oldest only if more than 29.98 seconds are left. Counting
  heads alters none.
- **It's only tested** that a moving sheet changes the record only by adding the shapes that it goes
  through, that the record's clock is the visitor's, that the controls choose the right moment, and
  that every view shows it.

**From where the figure stands now, at its present height, no remembered moment has more heads than
the one that Most heads finds.** Of moments that tie, it takes the newest.

- **It's proved** that the search finds that moment for the distance and the height that it's given,
  even if they have only just changed.
- **It's only tested** that the button gives it the figure's distance and height.

**The strip along Rewind never shows a number of heads that pointing there doesn't give.** It has
180 bars, and each shows the most heads of the moments around it. A press or a drag, on the strip or
on the rail below it, goes to the nearest moment with just that many. Past an end it goes to the
oldest moment or "now", and Back, Forward and the arrow keys reach the moments in between. After the
figure moves or changes its height, the strip is blank until it has been counted again, which a
press does at once.

- **It's proved** that, given each moment's count, a bar is just as high as some moment beside it,
  and no lower than any that's under it. Each place gives a moment with its bar's count, and no
  other such moment is nearer.
- **It's only tested** that nearness is measured rightly, that the bars are painted as they should
  be, that the place under a pointer and the ends are found, and that the strip catches up with a
  change. After a shake, each of its pixels is pressed and compared with the counter.

### The figure

**In every outfit, the figure is in one piece, with its shoes on the floor and its hat under the
ceiling.** In a flat mirror, though, the rim cuts off the tip of a Towering figure's tallest hats.

Height changes only the legs, which are 40 or 20 cm shorter than at Medium, or 15 or 30 cm longer.
The eye and the head ride with the hips. What's worn on the legs stretches with them, apart from the
shoes and a boot's foot. A tutu stretches half as much, and polka dots stay round. The Height rack's
pictures show the whole figure at one scale, and the other racks always show it at Medium.

The height is part of the outfit. It starts at Medium, and choosing it doesn't change the distance.
Surprise replaces the outfit, height included, but leaves the skin. A trick sets the height to
Medium, and shows as chosen only there.

**The outfit is all that's saved, and nothing is sent anywhere.** It's kept in the browser, whose
tabs share it, and one that was saved without a height comes back whole, at Medium. A reload starts
everything else afresh, including the clamps and the record.

- **The compiler checks** that only the function that puts on clothes writes to the browser's
  storage, and that the page has no HTTP call or link.
- **The rest is only tested.** The floor and the ceiling are checked for all 78,125 shapes of
  outfit, and the pieces are counted for 125, in which any two choices meet. At Medium, each item's
  shapes are compared with a fingerprint, and the Jeans are seen to reach the shoes.

### Controls and screens

All of these rules are only tested, with touch emulated in Chromium.

**One tap on a button does its job exactly once, whether or not other fingers are on the mirror,**
apart from two of the known limits. That goes for the wardrobe's choices too, and the other fingers
go on holding. A finger that slides off a button, scrolls the page or is interrupted presses
nothing.

**A finger that scrolls the page changes nothing else.** It drags a slider, or something in the side
view, only if it sets off sideways, and then it can't scroll. A finger on Rewind never scrolls. A
tap sets a slider as the finger lifts, unless it only stopped the page from scrolling. That last
case has no test, since the tests' page doesn't coast.

**A clamp's depth only goes the way that its slider is dragged,** and the slider keeps its place and
length, with nothing over it or its reading. A thumb that's ahead of a drag waits for it. If a
finger lifts before it has caught up, that counts as a tap there.

**On a phone that's held sideways, the whole booth stays on the left,** and its six buttons and the
number of heads are beside it on the first screen. That goes for any window that's from 560 to 1,099
pixels wide and under 500 high. Rewind comes next, so a very low window has to scroll to it.

**When the browser's graphics restart, every picture comes back as it was,** and nothing thaws.
test/graphics_restart.py crashes Chromium's GPU process to check that.

## Known limits

- A pointer that's resting in the side view, and hasn't moved, undoes a freeze when it first moves.
  So does one that landed on a clamp's slider during an earlier freeze.
- A clamp's setting that's made during a freeze, just before a trick, is in no moment of the record.
- On a tall tablet, a tap is lost if another finger then lands on the empty part of the page.
- While a finger is on the mirror, a second that swipes without leaving its button presses it.
- In high contrast, Rewind has no thumb, and no rack marks its chosen picture.

## The code

It's all in site/src, where lengths are in meters unless they're said to be pixels. A view's styles
are in the .css file beside it, and site/style.css has the colors and the page's layout.

| Part | Files |
|-|-|
| Rays and heads | `optics`, `heads`, and `scene`, which follows a ray |
| The sheet | `surface` (its shape), `sheet` (its motion), `mirror` (hands and syrup), `clamps`, `tricks` |
| Rewinding | `record`, `tally` (runs as Wasm), `rewind` and `rewind_slider` (the controls), `bars` and `chart` (the strip) |
| What the rays find | `room`, `shapes`, `cutout`, `figure`, `headwear`, `outfit` |
| Drawing | `picture` (runs as Wasm), `detail`, `fan`, `front_paint`, `side_paint`, `fittings`, `pen`, `frame`, `tags` |
| The page | `funhouse` (its state, and all that thaws the mirror), `app`, and the views that it draws |
| What the views share | `taps` (`Button` and `Stroke`), `range`, `slider` and `canvas` |

A file's tests are in the .tests file beside it, and thawing.tests has those of freezes and thaws.
The page tests share visitor.tests and handles.tests. Those, reference.tests and the spec functions
have their own numbers on purpose, so that a mistake in the page's can't hide. `stet prove` keeps
the proofs that take a long search in proofs/found.

The page uses Stet's look, icons, dialog and shortcuts. It leaves four parts that might have fit.
extra/gestures merges fingers into one pan or pinch, and here each finger makes its own dent. Tabs
would hide the wardrobe's racks, which all fit at once. Tooltips don't show on a touch screen, so
each rack spells out its choice in words. extra/undo takes one step at a time, and can't jump to a
moment, list them or drop them by age.
