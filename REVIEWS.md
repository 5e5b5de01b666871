# Reviews

## 2027-01-09, of 3449629

I played the built page in Chromium, with a mouse, keys and up to ten emulated fingers. I tried 28
window sizes, each kind of legs at each height, two tabs, the browser's Back button, and storage
that's full, blocked or damaged. I rewound and played on with hands down, and shook the mirror for
three minutes. After that, Most heads took 0.1 s and matched the counter on the 200 moments around
its answer, at three heights, and that moment's photo was the same on returning to it.

Outside the page, all 2,187 ways to leave each clamp off or at an extreme came to rest within 19 s.
On 1,500 rough scenes, at all five heights, I compared the count with that of a separate tracer
whose rays are eight times as fine. Five differed, each with a head or a gap of 2 mm or less, which
is a limit that README.md gives. I saw no panic, and nothing wrong with the heights.

### Bugs, worst first

1. **On a phone or a small laptop, a clamp's slider jumps backward while it's dragged forward.**
   - Input: in a window of 1366 by 650, choose Clamp and fasten the one at 1.1 m. Drag its thumb to
     the right, a pixel at a time.
   - Right: the depth only rises, since the pointer only moves one way. It does at 1280 by 800.
   - Seen: it goes 7, 9, 10, **6**, 12, **8**, 14, **10**, 11 cm out, and the slider's length
     flickers between 43 and 49 pixels. With a finger it's 9, 10, **7**, 12, **8**, 14, **10** at
     390 by 800, and much the same at 844 by 390 and 667 by 375. So a move of one pixel can turn
     the clamp 4 to 6 cm the wrong way.
2. **On a small phone, tapping a clamp's thumb takes the clamp off.**
   - Input: by touch, at 320 by 640 or 844 by 340, tap Upside down and then Clamp. The lowest clamp
     is 15 cm out. Drag its thumb to the left, or tap it.
   - Right: a drag turns the clamp and a tap leaves it on, as they do at 390 by 800.
   - Seen: the clamp's ✕ button covers the last 13 or 14 pixels of the slider, and so nearly all of
     the thumb. The drag does nothing, and the tap removes the clamp.
3. **A pointer that's resting in the side view undoes a freeze.**
   - Input: press Triplets and Shake. In the side view, hold the mouse button down on the clamp at
     1.3 m, or on the sheet at 0.8 m, without moving. Press F, and then move by one pixel.
   - Right: it stays frozen. README.md says that "a hand that was already on the sheet or a clamp"
     doesn't thaw it, and that's so if the mouse has moved a pixel before the F.
   - Seen: the mirror thaws. It also does when a resting finger slides after a second has tapped
     Freeze. A comment in taps.tests allows that for a finger, but README.md doesn't.
4. **A clamp's setting that was made during a freeze can't be got back after a trick.**
   - Input: fasten the clamp at 1.3 m, and hold its slider at "flat". Press F, drag on to 15 cm out
     and let go. Press Beanpole, and rewind.
   - Right: the clamp comes back at 15 cm out, as the page showed it. README.md says "Rewinding
     brings back the clamps from before a trick".
   - Seen: no moment has it at 15 cm out. The last one before the trick has it at "flat".

### For the owner to decide

**Should syrup be able to push the good moments out of the record?** The record is 30 seconds by
the visitor's clock, as was asked, but in syrup the last faint ripples take longer than that.

- With Syrup at 50, a shake takes 47 s to die away. By then no remembered moment has more than one
  head, so Most heads stays at "now".
- With Syrup at 50, Big head takes 37 s to settle. The clamps that were set by hand before it are
  then gone for good, though the visitor has done nothing else. At 100, every trick takes 85 s or
  more.

## 2027-01-09, second review, of b57025c

I looked where the first review didn't, with the built page in Chromium: the edges of controls,
fingers that scroll or land elsewhere, tablets, the strip pixel by pixel, a graphics reset, high
contrast, large text and a slow processor. Touch and high contrast were emulated.

These were right: the shortcuts from a slider, a rack or a control that has gone, a mouse that's let
go off the mirror, two sliders at once, and serving from a subfolder. At 30 to 240 frames a second,
and with uneven frames, Most heads found a shake's four heads. Memory stayed level through 32
shakes. In 2,600 random steps with keys and up to four fingers, nothing panicked, the count, the
list and the tags agreed, and each slider that wasn't being held matched its reading. I didn't check
the rays or the first review's bugs again. The code hasn't changed since.

### Bugs, worst first

1. **After the browser's graphics restart, the mirror and the wardrobe are blank.**
   - Input: press Triplets and Freeze. Restart Chromium's GPU process, as a driver reset would. I
     used DevTools' `Browser.crashGpuProcess`. The mirror's canvas is told `contextrestored`.
   - Right: the pictures come back. README.md says that the picture, the side view, the counter and
     the tags all show the same moment.
   - Seen: the counter says 3 heads, and three tags point into an empty booth. The side view, the
     strip and all 45 wardrobe pictures are blank too. Moving the sheet brings back the mirror, the
     side view and the strip, but not the wardrobe. Choosing Crown still leaves the Hat and Hair
     racks blank.
2. **Pointing at a peak of the strip usually misses it.**
   - Input: at 1280 by 800, press Shake and let it die away. The strip shows four heads as one solid
     bar, 12 pixels wide. Click each of those pixels, going back to "now" in between.
   - Right: four heads. README.md says "pointing at a peak goes there".
   - Seen: 2, 3, 2, 3, **4**, 1, 2, **4**, 2, 2, **4** and 2 heads. Nine clicks of the 12 miss.
3. **With Clamp, the mirror's left edge is dead beside each ⊕.**
   - Input: at 1280 by 800, choose Clamp, and click the rim just left of the ⊕ at 1.1 m.
   - Right: a clamp is fastened, as the hint says. One is if the click is 6 cm higher, or at the same
     height on the right rim.
   - Seen: nothing happens, with a mouse, or with a finger at 1024 by 768. At 1920 by 1080 the dead
     patch also takes in 3 cm of the glass.
4. **One tap can fasten a clamp and also turn it all the way out.**
   - Input: by touch at 1366 by 1024, choose Clamp, and tap the left rim 4 cm below the ⊕ at 1.1 m.
     That's 0.61 m left of the center line, and 1.06 m up.
   - Right: the clamp is 10 cm in, like any new one.
   - Seen: it's 10 cm in while the finger is down, and jumps to **15 cm out** when it lifts. Up to
     6 cm further left, it jumps to 13, 10 or 8 cm out. The band where this happens is only a few
     pixels high. At 1024 by 768, it's at 0.65 m left and 1.05 m up.
5. **A tap is lost if another finger lands on the empty part of the page.**
   - Input: by touch at 1024 by 1366, where the last 170 pixels are empty, put a finger on Freeze.
     Touch the empty part with another, and lift both.
   - Right: the mirror freezes, by README.md's "one tap on a button does its job exactly once". It
     does if the other finger lands on the curtain, or was on the empty part first.
   - Seen: nothing happens. The same goes for Shake, Triplets and Crown.
6. **In high contrast, Rewind has no thumb.**
   - Input: turn on forced colors, as a Windows contrast theme does. Press Triplets, and then Most
     heads.
   - Right: the thumb shows where on the strip the moment is. The other sliders keep theirs.
   - Seen: the thumb, its needle and its rail are all invisible. No rack marks its chosen picture
     either, though each still names it.

### For the owner to decide

**Should a finger that scrolls leave the sliders alone?** It leaves the buttons and the side view
alone, but a slider jumps to where the finger lands. A plain slider in Chromium does that too, so I
haven't called it a bug. At 390 by 800, with a swipe straight up from near a slider's right end:

- Distance goes from 1.90 to 2.50 m, or Syrup from 0 to 88, while the page scrolls.
- After Triplets, Clamp and Most heads, the clamp at 1.3 m goes from 11 cm in to 15 cm out. That
  thaws the mirror, so the 3.7 s of later moments are lost.

**Is dragging smooth enough on a slow device?** A wobbling mirror took 17 ms a frame here. But
dragging Distance, Rewind or Syrup on a frozen one took 41 to 49 ms. With the processor slowed four
times, that's five frames a second, against 14 for a wobble. I had no real phone to try.
