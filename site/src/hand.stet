// What a visitor's hand does to the front of the mirror.
import icons { Icon }
import ./clamps { nearest_eyelet }
import ./funhouse
import ./mirror { palm, poke_depth }
import ./surface
import ./taps { Button }
import ./vector { Point }

pub table Tool | label: Str | hint: Str {
  press        | "Press"    | "Poke the mirror, or hold it down and slide."
  pull         | "Pull"     | "Pluck the mirror, or hold it out and slide."
  clamp        | "Clamp"    | "Tap to fasten a clamp, and again to take it off."
}

pub var tool = Tool.press

pub fn pick(choice: Tool) { @tool = choice }

fn is_on_mirror(at: Point) -> Bool {
  at.x.abs() <= surface.half_width + 0.08 and surface.bottom - 0.05 <= at.y <= surface.top
}

pub fn touch(id: Int, at: Point) {
  if not is_on_mirror(at) { return }
  match @tool {
    :press => funhouse.grip_from_front(id, palm(at, -poke_depth))
    :pull => funhouse.grip_from_front(id, palm(at, poke_depth))
    :clamp => funhouse.toggle_clamp(nearest_eyelet(at.y))
  }
}

pub fn slide(id: Int, to: Point) {
  if funhouse.grip_of(id) is some(grip) { funhouse.grip_from_front(id, palm(to, grip.depth)) }
}

pub view Tools() {
  <div class="segmented" role="group" aria-label="Your hand">
    for choice in Tool.all {
      <Button aria-pressed={@tool == choice} on.press={pick(choice)}>
        match choice {
          :press => <Icon name={icons.pointer}/>
          :pull => <Icon name={icons.hand_grab}/>
          :clamp => <Icon name={icons.paperclip}/>
        }
        {choice.label}
      </Button>
    }
  </div>
}

pub view Hint() {
  <p class="hint">
    if funhouse.is_rewound {
      <span class="caution">"Rewound. Playing on drops the later moments."</span>
    } else if funhouse.is_frozen {
      "Frozen mid-wobble. Touch the mirror to thaw it."
    } else {
      {@tool.hint}
    }
  </p>
}
