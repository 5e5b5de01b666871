# Reviews

## 2027-01-09, of 3449629

I played the built page in Chromium, with a mouse, keys and up to ten emulated fingers. I tried 28
window sizes, each kind of legs at each height, two tabs, the browser's Back button, and storage
that's full, blocked or damaged. I rewound and played on with hands down, and shook the mirror for
three minutes. After that, Most heads took 0.1 s and matched the counter on the 200 moments around
its answer, at three heights, and that moment's photo was the same on returning to it.

Outside the page, all 2,187 ways to leave each clamp off or at an extreme came to rest within 19 s.
On 1,500 rough scenes, at all five heights, I compared the count with that of a separate tracer
whose rays are eight times as fine. Five differed, each with a head or a gap of 2 mm or less, which
is a limit that README.md gives. I saw no panic, and nothing wrong with the heights.

### Bugs, worst first

1. **On a phone or a small laptop, a clamp's slider jumps backward while it's dragged forward.**
   - Input: in a window of 1366 by 650, choose Clamp and fasten the one at 1.1 m. Drag its thumb to
     the right, a pixel at a time.
   - Right: the depth only rises, since the pointer only moves one way. It does at 1280 by 800.
   - Seen: it goes 7, 9, 10, **6**, 12, **8**, 14, **10**, 11 cm out, and the slider's length
     flickers between 43 and 49 pixels. With a finger it's 9, 10, **7**, 12, **8**, 14, **10** at
     390 by 800, and much the same at 844 by 390 and 667 by 375. So a move of one pixel can turn
     the clamp 4 to 6 cm the wrong way.
2. **On a small phone, tapping a clamp's thumb takes the clamp off.**
   - Input: by touch, at 320 by 640 or 844 by 340, tap Upside down and then Clamp. The lowest clamp
     is 15 cm out. Drag its thumb to the left, or tap it.
   - Right: a drag turns the clamp and a tap leaves it on, as they do at 390 by 800.
   - Seen: the clamp's ✕ button covers the last 13 or 14 pixels of the slider, and so nearly all of
     the thumb. The drag does nothing, and the tap removes the clamp.
3. **A pointer that's resting in the side view undoes a freeze.**
   - Input: press Triplets and Shake. In the side view, hold the mouse button down on the clamp at
     1.3 m, or on the sheet at 0.8 m, without moving. Press F, and then move by one pixel.
   - Right: it stays frozen. README.md says that "a hand that was already on the sheet or a clamp"
     doesn't thaw it, and that's so if the mouse has moved a pixel before the F.
   - Seen: the mirror thaws. It also does when a resting finger slides after a second has tapped
     Freeze. A comment in taps.tests allows that for a finger, but README.md doesn't.
4. **A clamp's setting that was made during a freeze can't be got back after a trick.**
   - Input: fasten the clamp at 1.3 m, and hold its slider at "flat". Press F, drag on to 15 cm out
     and let go. Press Beanpole, and rewind.
   - Right: the clamp comes back at 15 cm out, as the page showed it. README.md says "Rewinding
     brings back the clamps from before a trick".
   - Seen: no moment has it at 15 cm out. The last one before the trick has it at "flat".

### For the owner to decide

**Should syrup be able to push the good moments out of the record?** The record is 30 seconds by
the visitor's clock, as was asked, but in syrup the last faint ripples take longer than that.

- With Syrup at 50, a shake takes 47 s to die away. By then no remembered moment has more than one
  head, so Most heads stays at "now".
- With Syrup at 50, Big head takes 37 s to settle. The clamps that were set by hand before it are
  then gone for good, though the visitor has done nothing else. At 100, every trick takes 85 s or
  more.
