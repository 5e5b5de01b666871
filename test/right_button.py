#!/usr/bin/env python3
"""Drags with the right mouse button, which a page test can't hold down."""
from visitor import give_up_after, walk_in

READINGS = """
sleep(300).then(() => [
  all(".freeze")[0].ariaPressed, all("#rewind")[0].textContent, all("#distance")[0].textContent,
])
"""


def drag(tab, button, target, stops):
    """Each stop is a share of the target's width, and a share of its height."""
    box = tab.run(f"all('{target}')[0].getBoundingClientRect().toJSON()")
    moves = [("mouseMoved", stop) for stop in stops[1:]]
    for event, (across, down) in [("mousePressed", stops[0]), *moves, ("mouseReleased", stops[-1])]:
        tab.call("Input.dispatchMouseEvent", tab.session, type=event, button=button, clickCount=1,
                 x=box["x"] + across * box["width"], y=box["y"] + down * box["height"])


# These are on the mirror, the sheet and the figure in the side view, and the strip.
GESTURES = [
    ("#mirror", [(0.5, 0.5)]),
    ("#side", [(0.134, 0.5), (0.18, 0.5)]),
    ("#side", [(0.643, 0.5), (0.75, 0.5)]),
    ("#chart", [(0.5, 0.5)]),
]

give_up_after(240)

with walk_in() as tab:
    tab.call("Emulation.setDeviceMetricsOverride", tab.session, width=1280, height=800,
             deviceScaleFactor=1, mobile=False)
    tab.run("press('Shake').then(() => sleep(1500)).then(() => press('Freeze'))")
    for target, stops in GESTURES:
        drag(tab, "right", target, stops)
        assert tab.run(READINGS) == ["true", "now", "1.90 m"], (target, stops)

    # Each gesture was well aimed, since it does something with the left button.
    for target, stops in GESTURES:
        before = tab.run(READINGS)
        drag(tab, "left", target, stops)
        assert tab.run(READINGS) != before, (target, stops)
        tab.run("all('.freeze')[0].ariaPressed == 'true' || press('Freeze')")
