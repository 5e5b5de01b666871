// A browser wipes each canvas when its graphics restart, and it's up to the page to paint it again.
import browser
import ./pen { Pen }

// Every canvas on the page is one of these. `on.blank` gives its pen whenever it needs painting
// from scratch, which is at first and after each restart.
pub view Canvas(on.blank: Pen, ...canvas) {
  fn watch(canvas: HTMLCanvasElement) {
    pen = canvas.get_context("2d") else return
    canvas.on_contextrestored(_ => on.blank(pen))
    on.blank(pen)
  }

  <canvas on.mount={watch(element)} ...></canvas>
}
