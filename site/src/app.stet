import browser
import site
import ./cutout { Cutout }
import ./figure { figure }
import ./frame { front }
import ./front_paint { paint_front }
import ./scene { Scene, center_ray_count }
import ./surface { Surface }

const config = site.Config { base: "./", wasm: ["site/src/picture"] }

fn paint(canvas: HTMLCanvasElement) {
  pen = canvas.get_context("2d") else return
  wavy = Surface.shaped((_, y) => 0.03 * (11.0 * (y - 2.0)).sin())
  paint_front(pen, Scene { surface: wavy, distance: 1.8 }, Cutout(figure()), center_ray_count)
}

view Page() {
  <main>
    <h1>"The Floppy Funhouse Mirror"</h1>
    <canvas
      width={front.pixels_wide()}
      height={front.pixels_high()}
      role="img"
      aria-label="The mirror"
      on.mount={paint(element)}
    ></canvas>
  </main>
}
