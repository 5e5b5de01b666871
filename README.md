# The Floppy Funhouse Mirror

Poke a hanging sheet of mirror, and watch your cartoon reflection stretch, split, turn upside down
and slowly pull itself together.

- **Press, pull or clamp** the mirror with a mouse or several fingers, or **shake** it. From the
  keyboard, Tab to the mirror, move with the arrow keys and hold Space.
- **Dress up** the figure, choose its **height**, and drag it nearer or further in the side view,
  which shows the rays. The sheet and its clamps can be dragged there too.
- Add **syrup** to make the ripples crawl, **freeze** a good moment and save a **photo**, or start
  from one of the **tricks**.
- **Rewind** to a moment that you missed, or to the one with the **most heads**, and play on from it.

It's written in Stet, whose pages are experimental, and it has only been tried in Chromium.

    stet run --watch    # serves it at http://127.0.0.1:8080
    stet test           # needs Node 22.15 or later, and Chromium
    stet test --scripts # also restarts the graphics, which needs Python 3.10 or later
    stet prove
    stet release        # writes the site to site/dist

## Where the brief was open

- **A pair that's still joined** is one place, so it counts as one head, and the total can be even.
  It's marked "folded", and labeled by the way that most of its rays run. A tie counts as upright.
- **The head** is the oval of the face, from chin to crown, with whatever is worn over it. Ears, and
  hair or a hat outside that oval, don't count.
- **A head that's thrown to one side** of the center line is seen but not counted.
- **A head that's wholly under the rim** isn't seen, so it isn't counted. One that peeps out is.
- **Each ray bounces once.** However sharply the sheet is bent, it never reflects or hides itself,
  and it doesn't show hands or clamps. On a sharp zigzag, some rays pass through a fold, in the side
  view too, and the picture shows the room beyond it.
- **A sliver that falls between two rays,** which are 2 mm apart, is neither painted on the center
  line nor counted.
- **A reload or a trick replaces clamps that were set by hand,** and Surprise replaces the outfit.
  Rewinding brings back the clamps that the sheet last moved in before a trick, but not an outfit or
  a height.
- **Only a pointer can drag the whole width of the sheet out to 22 cm.** From the keyboard, a clamp
  takes it to 15.

## Height

- **Only the legs change length.** They're 40 or 20 cm shorter than at Medium, or 15 or 30 cm longer.
  What's worn on them stretches with them, apart from the shoes and a boot's foot. A tutu stretches
  half as much, and polka dots stay round.
- **The eye and the head ride with the hips,** so the rays start, and the heads are counted, at the
  chosen height. In a flat mirror, the rim cuts off the tip of a Towering figure's tallest hats.
- **The height is part of the outfit.** It starts at Medium, as does an outfit that was saved without
  one, and Surprise picks it too. Choosing it neither thaws the mirror nor changes the distance.
- **A trick sets the height to Medium,** in every tab, and shows as chosen only at Medium.
- **The Height rack's pictures** show the whole figure at one scale. Those of the other racks always
  show it at Medium.

## Rewinding

- **The record** is the last 30 seconds of the sheet's motion, by the visitor's clock, in moments
  that are at most 0.02 seconds apart. It begins with the sheet as it first hung, and time that's
  spent still or frozen doesn't count. A reload starts afresh. Below four frames a second the sheet
  falls behind the clock, as it always has, and its record does too.
- **Syrup doesn't lengthen the record.** So in syrup, the last faint ripples can push the best
  moments, and a trick's earlier clamps, out of it.
- **Rewind, Back, Forward and Most heads** are disabled until the sheet has moved. Using one freezes
  the mirror, even at an end of the record, where it goes no further.
- **Only the mirror is turned back.** The outfit, distance, syrup and tool stay. Most heads and the
  strip count from where the figure stands now, at its present height, and of moments that tie, Most
  heads takes the newest.
- **Looking loses nothing.** While the mirror stays frozen no moment changes, and "now" brings back
  what was there.
- **Whatever thaws the mirror plays on** from the moment that's shown, with its speed, its clamps and
  the rest of its shake. The later moments are dropped, as the hint warns.
- **A hand from back then doesn't come back.** One that's down during a rewind neither thaws the
  mirror nor changes what's shown. If it's still down at the thaw, it holds the sheet from then on,
  or turns its clamp when it next moves.

## The rules that it keeps

**Everything seen in the mirror comes from a ray reflected at its current slope.** Each pixel has a
ray from the figure's eye to a point of the sheet, and shows what that ray hits after its bounce.

- Proved: a ray bounces at the point of the sheet that it looks at, off the slope that the
  sheet gives for that point, and leaves at the angle at which it came in, to within rounding.
- Proved: that covers every ray that the picture, the side view and the counter ask for, on any
  sheet whose nodes are within 35 cm of rest, from any distance between 1 and 2.7 m. However hard
  the sheet is driven, its nodes stop at 35 cm, and it never reaches the figure.
- Proved: from Pint-sized to Towering, the eye is 1, 1.2, 1.4, 1.55 or 1.7 m up, and the oval that
  the counter looks for is centered on it.
- Checked at run time: that a depth or a distance is a number and not NaN, and that a picture has at
  least 160 rows.
- Only tested: that the slope is how fast the depth changes, that the page draws the sheet's present
  shape from the chosen height, that the face is drawn on that oval, that a bounced ray finds the
  right part of the figure or the room, and that its color gets to the right pixel. The tests use
  mirrors that were worked out by hand. On bent ones, they compare the figure, the room's squares
  and the side view's rays with a separate, plain ray tracer, which is in reference.tests.

**The head counter equals the separate places along the center line where the head is seen, and
each is labeled upright or inverted from its rays.** The line is sampled by 800 rays, 2 mm apart,
and the rim hides eight at each end. They're the picture's own center column. While the mirror
moves, the picture is coarser, apart from a narrow strip down that line.

A ray that finds the head has a twin, which meets the mirror a micrometer higher. The ray sees the
head inverted if its twin lands lower, so even a head that's one ray thin has a way up.

- Proved: there's one head for each unbroken run of the center line's own rays that are clear of the
  rim and land on the face's oval. None is left out or counted twice.
- Proved: a head is labeled inverted just when more of its rays see it inverted than upright. Unless
  it's marked as folded, every one of its rays sees it the way that it's labeled.
- Only tested: where a bounced ray or its twin lands, which both of those proofs take as given. On
  zigzags of clamps and on sheets in mid-wobble, the heads and labels are compared with what rays
  eight times as fine find.
- Only tested: that the counter, the tags, the side view and the picture agree. The finished canvas
  is read back ray by ray, at rest and in mid-wobble, to see that the rim hides just the rays that
  aren't counted, and that nothing else is painted over the line.

**Every head that's counted has one tag that can be read, with the same number and way up as in the
counter's list.** The tags are all on the right, away from the clamps' controls. Crowded ones spread
up and down, and each one's thread bends to the height of its own head. At the usual size of text,
a booth that's 280 pixels high holds 12 before they shrink.

- Proved: given the heights of the booth and of a tag, each head gets one place, which is inside the
  booth and wholly below the one before. Tags shrink only if they can't all fit, and no more than
  they have to.
- Only tested: measuring those heights, drawing each tag in its place and clear of the controls, its
  words, its thread, and that it's level with its head when none is crowded.

**One tap on a button does its job exactly once, whether or not other fingers are on the mirror.**
That goes for the wardrobe's choices too, and the other fingers go on holding. A finger that slides
off a button, scrolls or is interrupted presses nothing. Two of the known limits are exceptions.

- Only tested: with a finger on the sheet or a clamp in either view, and with fingers that come and
  go in each order.

**A finger that scrolls the page changes nothing else.** It drags a slider, or something in the side
view, only if it sets off sideways, and then it can't scroll. A tap sets a slider as the finger
lifts, unless it only stopped the page from scrolling. A finger on Rewind never scrolls.

- Only tested: six kinds of swipe, from each slider and each other kind of control. Stopping a
  scroll isn't tested, since the tests' page doesn't coast.

**A clamp's depth only goes the way that its slider is dragged,** and the slider keeps its place and
length, with nothing over it or its reading. A thumb that's ahead of a drag waits for it. If a
finger lifts before it has caught up, that counts as a tap there.

- Only tested: the layout in 15 windows, and drags by mouse and by finger in five.

**A rewound moment is exactly a shape that the sheet really had, and is the same at each return.**
Each one is a whole copy of the mirror. The sheet moves at most 0.02 seconds between copies, however
long a frame is. A copy isn't kept if its neighbors are that close without it, as on a fast screen.

- Proved: whenever the sheet moves on, the newest moment is the mirror as it then is. By the record's
  own clock, moments are at most 0.02 seconds apart and span at most 30.
- Proved: adding a moment alters none that are kept, and drops the oldest only if more than 29.98
  seconds are left. Counting heads alters none.
- Proved: playing on keeps just the moments up to the chosen one, and gives the mirror that moment's
  shape, speed, clamps and shake.
- Only tested: that a moving sheet changes the record only by adding the shapes that it goes through,
  that the record's clock is the visitor's, and that the controls choose the right moment.
- Only tested: that nothing but a thaw plays on, that the sheet then moves again, that the hands on
  it are just those that are down now, and what a hand does during a rewind.

**The picture, the side view, the counter, the tags and the photo all show the same moment.** They
are all worked out from one copy of the mirror.

- Only tested: each is read back after a rewind.

**When the browser's graphics restart, every picture comes back as it was,** and nothing thaws.

- Only tested: test/graphics_restart.py crashes Chromium's GPU process, and compares every canvas.

**From where the figure stands, no remembered moment has more heads than the one that Most heads
finds.** Each moment's count is kept, and is worked out again after the figure moves or changes its
height.

- Proved: for the distance and the height that it's given, the search finds the newest of the moments
  with the most heads, even if the figure has only just moved or changed its height.
- Only tested: that the button gives it the figure's distance and height.

**The strip never shows a number of heads that pointing there doesn't give.** It has 180 bars, and
each shows the most heads of the moments around it. A press or a drag goes to the nearest moment
with just that many, and past an end it goes to the oldest moment or "now". After the figure moves
or changes its height, the strip is blank until it has been counted again, which a press does at
once.

- Proved: given each moment's count, a bar is just as high as some moment beside it, and no lower
  than any that's under it. Each place gives a moment with its bar's count, and no other such moment
  is nearer.
- Only tested: measuring how near a moment is, painting the bars, finding the place under a pointer,
  the ends, and that the strip catches up with a change. After a shake, each of its pixels is
  pressed and compared with the counter.

**In every outfit, the figure is in one piece, with its shoes on the floor and its hat under the
ceiling.**

- Only tested: the floor and the ceiling, with all 78,125 shapes of outfit. The pieces are counted
  for 125 of them, in which any two choices meet.

**At Medium, the figure has the shapes that it had before there were heights, with Jeans that reach
its shoes, and an outfit that was saved back then comes back whole.**

- Only tested: each item's shapes are compared with a fingerprint of the old ones, and an old outfit
  is read back.

The compiler checks that only the function that puts on clothes writes to the browser's storage, and
that the page has no HTTP call or link. The rest of the sheet's motion, the clamps, the syrup, the
wardrobe and the controls are only tested.

## Other things that you may notice

- The thickest syrup slows the sheet ten times, but only about three times while it's being
  handled, so that it still answers.
- Touching, shaking or clamping a frozen mirror thaws it. Dressing or moving the figure doesn't,
  and nor does a hand that was already on the sheet or a clamp, but for the first known limit.
- A hand holds on as it was if the tool is changed, so a clamp's slider stays until it's let go.
- On a phone that's held sideways, the whole booth stays on the left, and its six buttons and the
  number of heads are beside it on the first screen. That goes for any window that's from 560 to
  1,099 pixels wide and under 500 high. Rewind comes next, so one that's very low has to scroll to it.
- The strip is part of Rewind, and the rail below it goes to the same moments. Back, Forward and the
  arrow keys reach those in between.
- With Clamp, the mirror's left edge works just like its right, wherever no control is showing.
- The page opens with a poke, unless the device asks for less motion.
- The outfit is kept in the browser, and its tabs share it. Nothing else is saved, and nothing is
  sent anywhere.

## Known limits

- A pointer that's resting in the side view, and hasn't moved, undoes a freeze when it first moves.
  So does one that landed on a clamp's slider during an earlier freeze.
- A clamp's setting that's made during a freeze, just before a trick, is in no moment of the record.
- On a tall tablet, a tap is lost if another finger then lands on the empty part of the page.
- While a finger is on the mirror, a second that swipes without leaving its button presses it.
- In high contrast, Rewind has no thumb, and no rack marks its chosen picture.

## The code

It's all in site/src, where lengths are in meters unless they're said to be pixels.

| Part | Files |
|-|-|
| The two rules | `optics`, `heads`, and `scene`, which follows a ray |
| The sheet | `surface` (its shape), `sheet` (its motion), `mirror` (hands and syrup), `clamps`, `tricks` |
| Rewinding | `record`, `tally` (runs as Wasm), `rewind` (the controls), `bars` and `chart` (the strip) |
| What the rays find | `room`, `shapes`, `cutout`, `figure`, `headwear`, `outfit` |
| Drawing | `picture` (runs as Wasm), `detail`, `fan`, `front_paint`, `side_paint`, `pen`, `frame`, `tags` |
| The page | `funhouse` (its state), `app`, the views that it draws, and what they share: `taps` (`Button`), `slider` and `canvas` |

proofs/found keeps the proofs that take a long search. `stet prove` writes it.

The page uses Stet's look, icons, dialog and shortcuts. It leaves four parts that might have fit.
extra/gestures merges fingers into one pan or pinch, and here each finger makes its own dent. Tabs
would hide the wardrobe's racks, which all fit at once. Tooltips don't show on a touch screen, so
each rack spells out its choice in words. extra/undo takes one step at a time, and can't jump to a
moment, list them or drop them by age.
