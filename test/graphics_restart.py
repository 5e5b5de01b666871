#!/usr/bin/env python3
"""Crashes Chromium's GPU process under the built site, which a page test can't do."""
from visitor import give_up_after, walk_in

# These run in the page.
WATCHERS = """
var look = () => ({
  words: document.body.innerText,
  is_frozen: all(".freeze")[0].ariaPressed,
  count: all("#count")[0].textContent,
  pictures: all("canvas").map(canvas => [canvas.id || "a tile", canvas.toDataURL()]),
});
var restored = 0;
document.addEventListener("contextrestored", () => restored++, true);
"""


def expect_restart_to_change_nothing(tab):
    before = tab.run("restored = 0; look()")
    tab.call("Browser.crashGpuProcess")
    tab.run("until(() => restored >= all('canvas').length)")
    after = tab.run("sleep(1000).then(look)")
    changed = [old[0] for old, new in zip(before["pictures"], after["pictures"]) if old != new]
    assert not changed, f"{len(changed)} pictures didn't come back: {sorted(set(changed))}"
    assert after == before, "the page changed"
    return after


give_up_after(240)

with walk_in() as tab:
    tab.run(WATCHERS)
    tab.run("press('Triplets').then(() => until(() => all('.total')[0].ariaBusy != 'true'))")
    tab.run("press('Freeze')")
    seen = expect_restart_to_change_nothing(tab)
    assert (seen["is_frozen"], seen["count"], len(seen["pictures"])) == ("true", "3", 48)

# Whatever any canvas shows comes back, each time that it's lost, and it still follows the page.
with walk_in() as tab:
    tab.run(WATCHERS)
    untouched = expect_restart_to_change_nothing(tab)
    for name in ["Totem pole", "Shake", "Crown", "Bob", "Blue", "Tall", "Martian", "Most heads"]:
        tab.run(f"press('{name}')")
    rewound = expect_restart_to_change_nothing(tab)
    assert all(old != new for old, new in zip(untouched["pictures"], rewound["pictures"]))
