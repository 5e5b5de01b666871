# The Floppy Funhouse Mirror

Poke a hanging sheet of mirror, and watch your cartoon reflection stretch, split, turn upside down
and slowly pull itself together.

- **Press, pull or clamp** the mirror with a mouse or several fingers, or **shake** it. From the
  keyboard, Tab to the mirror, move with the arrow keys and hold Space.
- **Dress up** the figure, and drag it nearer or further in the side view, which shows the rays.
  The sheet and its clamps can be dragged there too.
- Add **syrup** to make the ripples crawl, **freeze** a good moment and save a **photo**, or start
  from one of the **tricks**.

It's written in Stet, whose pages are experimental, and it has only been tried in Chromium.

    stet run --watch    # serves it at http://127.0.0.1:8080
    stet test           # needs Node 22.15 or later, and Chromium
    stet prove
    stet release        # writes the site to site/dist

## Where the brief was open

- **A pair that's still joined** is one place, so it counts as one head, and the total can be even.
  It's marked "folded", and labeled by the way that most of its rays run. A tie counts as upright.
- **The head** is the oval of the face, from chin to crown, with whatever is worn over it. Ears, and
  hair or a hat outside that oval, don't count.
- **A head that's thrown to one side** of the center line is seen but not counted.
- **Each ray bounces once.** However sharply the sheet is bent, it never reflects or hides itself,
  and it doesn't show hands or clamps.

## The rules that it keeps

**Everything seen in the mirror comes from a ray reflected at its current slope.** Each pixel has a
ray from the figure's eye to a point of the sheet, and shows what that ray hits after its bounce.

- Proved: a ray leaves at the angle at which it came in, to within rounding, for any slope up to 87
  degrees each way.
- Only tested: that the slope is that of the sheet's present shape, that the ray then finds the
  right part of the figure or the room, and that the canvas shows it. The tests compare these with
  flat, tilted and curved mirrors that were worked out by hand.

**The head counter equals the separate places along the center line where the head is seen, and
each is labeled upright or inverted from its rays.** The line is sampled by 800 rays, 2 mm apart.
They're the picture's own center column when the mirror is at rest or frozen. While it moves, the
picture has fewer rows, so it may miss a sliver of a head that the counter finds.

- Proved, given where each ray lands: there's one head for each unbroken run of rays that land on
  the head, and none is left out or counted twice. A head is labeled inverted just when more of its
  rays run down the face than up it, as you look higher in the mirror.
- Only tested: which rays land on the head, and that the counter, the tags, the side view and the
  painted picture agree.

The sheet's motion, the clamps, the syrup, the wardrobe and the controls are only tested.

## Other things that you may notice

- The thickest syrup slows the sheet ten times, but only about three times while it's being
  handled, so that it still answers.
- Touching, shaking or clamping a frozen mirror thaws it. Dressing or moving the figure doesn't.
- The page opens with a poke, unless the device asks for less motion.
- The outfit is kept in the browser. Nothing else is saved, and nothing is sent anywhere.

## The code

It's all in site/src, where lengths are in meters.

| Part | Files |
|-|-|
| The two rules | `optics`, `heads`, and `scene`, which follows a ray |
| The sheet | `surface` (its shape), `sheet` (its motion), `mirror` (hands and syrup), `clamps`, `tricks` |
| What the rays find | `room`, `shapes`, `cutout`, `figure`, `headwear`, `outfit` |
| Drawing | `picture` (runs as Wasm), `detail`, `fan`, `front_paint`, `side_paint`, `pen`, `frame` |
| The page | `funhouse` (its state), `app`, and the views that it draws |

The page uses Stet's look, icons, dialog and shortcuts. It leaves three parts that might have fit.
extra/gestures merges fingers into one pan or pinch, and here each finger makes its own dent. Tabs
would hide the wardrobe's racks, which all fit at once. Tooltips don't show on a touch screen, so
each rack spells out its choice in words.
