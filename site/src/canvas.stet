// A browser wipes each canvas when its graphics restart, and it's up to the page to paint it again.
import browser
import ./pen { Pen }

// Every canvas on the page is one of these. `shows` is all that its picture depends on, and
// `on.paint` runs at first, whenever that changes, and after each restart. A caller that has to
// paint at other times too passes a var for `pen`.
pub view Canvas<T: Copy + Equal + Owned>(
  shows: T,
  edit pen: Pen? = none,
  on.paint: Pen,
  ...canvas,
) {
  task paint {
    restart on shows

    if @pen is some(pen) { on.paint(pen) }
  }

  fn watch(canvas: HTMLCanvasElement) {
    @pen = canvas.get_context("2d")
    canvas.on_contextrestored(_ => paint.restart())
    paint.restart()
  }

  <canvas on.mount={watch(element)} ...></canvas>
}
