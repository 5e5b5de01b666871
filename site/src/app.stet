// The page's layout. The state is in funhouse.stet, and the rules start at scene.stet.
import site
import ./controls { SyrupSlider, Toolbar, Tricks }
import ./counter { Counter }
import ./front_view { FrontView }
import ./funhouse
import ./hand { Hint }
import ./help { Help, obey_shortcut }
import ./rewind { RewindControls }
import ./side_view { SideView }
import ./taps
import ./wardrobe { Wardrobe }

const config = site.Config { base: "./", wasm: ["site/src/picture", "site/src/tally"] }

// The outfit is all that's saved.
claim never uses Storage.set except [funhouse.wear]

// A button or a key that's let go in another window is never reported. A clamp's slider stays held,
// since it's the browser that drags it.
task let_go_on_leaving {
  loop {
    await Window.wait_for(["blur"])
    side_view.drop_everything()
    funhouse.release_every_grip()
  }
}

view Page() {
  <main class="dark" on.keydown={obey_shortcut(event)} on.pointerdown={taps.note_company(event)}>
    <header>
      <h1>"The Floppy Funhouse Mirror"</h1>
      <p>"Most are bolted down. This one hangs loose."</p>
      <Help/>
    </header>
    <section class="stage" aria-label="The booth">
      <FrontView/>
      <Toolbar/>
      <RewindControls/>
      <Hint/>
    </section>
    <div class="science">
      <Counter/>
      <SideView/>
      <section class="panel"><SyrupSlider/></section>
      <section class="panel"><Tricks/></section>
    </div>
    <Wardrobe/>
  </main>
}
