// The page's state, and the loop that moves it.
import ./detail { Detail }
import ./mirror { Mirror }
import ./scene { Scene, center_ray_count }
import ./sheet { Grip }

pub var glass = Mirror()
pub var distance = 1.9

var detail = Detail()

// Everything that the page shows of the mirror is worked out from this.
pub live current = Scene { surface: @glass.surface(), distance: @distance }

// From the top of the mirror down, which is how they're numbered.
pub live heads = @current.heads().reversed()

pub live is_moving = not @glass.is_still

// At rest, the picture's center line has the very rays that the head counter has.
pub live picture_rows = if @is_moving { @detail.rows() } else { center_ray_count }

task wobble {
  run while @is_moving

  var last_frame = await Window.next_frame()
  loop {
    now = await Window.next_frame()

    // A hidden tab gets no frames, so a long gap counts as a short one.
    @glass.advance(min(now - last_frame, 100.0) / 1000.0)
    @detail.note_frame(now - last_frame)
    last_frame = now
  }
}

pub fn hold(id: Int, grip: Grip) { @glass.hold(id, grip) }
pub fn lift(id: Int) { @glass.lift(id) }
