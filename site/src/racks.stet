// The wardrobe's racks, each of which has the choices for one part of an outfit.
import ./frame { Frame }
import ./outfit { Dye, Face, Hair, Hat, Height, Legs, Outfit, Pose, Skin, Top }

// A rack's pictures show a square of the figure, which has this height at its middle.
pub table Rack | label: Str | middle: F64 | size: F64 {
  hat          | "Hat"      | 1.7         | 0.76
  hair         | "Hair"     | 1.44        | 0.8
  face         | "Face"     | 1.38        | 0.46
  top          | "Top"      | 0.95        | 0.6
  legs         | "Legs"     | 0.36        | 0.78
  height       | "Height"   | 1.17        | 2.5
  pose         | "Pose"     | 1.12        | 1.44
  dye          | "Color"    | 0.95        | 0.6
  skin         | "Skin"     | 1.38        | 0.46
}

// `outfit` is what the figure would wear if this were chosen.
pub data Choice { key label: Text, outfit: Outfit }

pub fn Rack.choices(self, worn: Outfit) -> List<Choice> {
  match self {
    :hat => Hat.all.map(hat => Choice { label: hat.label, outfit: Outfit { ..worn, hat } })
    :hair => Hair.all.map(hair => Choice { label: hair.label, outfit: Outfit { ..worn, hair } })
    :face => Face.all.map(face => Choice { label: face.label, outfit: Outfit { ..worn, face } })
    :top => Top.all.map(top => Choice { label: top.label, outfit: Outfit { ..worn, top } })
    :legs => Legs.all.map(legs => Choice { label: legs.label, outfit: Outfit { ..worn, legs } })
    :height =>
      Height.all.map(height => Choice { label: height.label, outfit: Outfit { ..worn, height } })
    :pose => Pose.all.map(pose => Choice { label: pose.label, outfit: Outfit { ..worn, pose } })
    :dye => Dye.all.map(dye => Choice { label: dye.label, outfit: Outfit { ..worn, dye } })
    :skin => Skin.all.map(skin => Choice { label: skin.label, outfit: Outfit { ..worn, skin } })
  }
}

// What the figure wears in the picture of a choice.
pub fn Rack.pictured(self, outfit: Outfit) -> Outfit {
  match self {
    :height => outfit
    // A hat would hide the hair that's on offer.
    :hair => Outfit { ..outfit, hat: :bare, height: :medium }
    // At any other height, the rack's part would be out of its square.
    else => Outfit { ..outfit, height: :medium }
  }
}

pub fn Rack.frame(self) -> Frame {
  half = @size / 2.0
  Frame {
    left: -half,
    right: half,
    bottom: @middle - half,
    top: @middle + half,
    scale: 96.0 / @size,
  }
}

// One of a rack's choices, by its position. It can be put on over any outfit.
pub data Pick { rack: Rack, position: Size }

pub fn Pick.put_on(self, edit worn: Outfit) { worn = @rack.choices(worn)[@position].outfit }

// Picks from every rack but the skin's, which is the visitor's own.
pub fn random_picks() -> List<Pick> {
  var picks = List<Pick>()
  for rack in Rack.all {
    if rack == :skin { continue }
    picks.push(Pick { rack, position: Random.below(rack.choices(Outfit {}).size) })
  }

  picks
}

test "each rack has exactly one choice that's being worn" (worn: Outfit) {
  for rack in Rack.all {
    expect rack.choices(worn).count(choice => choice.outfit == worn) == 1
  }
}
