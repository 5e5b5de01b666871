// Follows a ray from the figure's eye, off the mirror and into the room. The picture, the side view
// and the head counter all get their rays here.
import ./heads { Facing, Head, find_heads, is_labeled }
import ./optics { Ray, is_reflection, reflect }
import ./outfit { Height }
import ./room { Landing }
import ./surface { Strip, Surface, is_within_height, is_within_width }
import ./vector { Point, Vector }

// The figure is a flat cutout that faces the mirror. Its head is an oval with the eye in the
// middle.
pub const medium_eye_height = 1.4
pub const head_half_width = 0.235
pub const head_half_height = 0.22

pub const nearest = 1.0
pub const furthest = 2.7

// How far the figure stands from the mirror, which is always beyond the sheet's widest swing.
pub type Distance = F64 where nearest <= it <= furthest

// They're 2 millimeters apart on the mirror, which is one pixel of the picture at its finest.
pub const center_ray_count = 800
pub type CenterRay = Int where 0 <= it < center_ray_count

// A sharp bend can squeeze a whole head between a ray's neighbors, so they can't tell which way up
// it is. A ray that finds the head has a twin for that, which meets the mirror this much higher.
const twin_gap = 1e-6

pub data Scene { surface: Surface, distance: Distance, height: Height }

// What becomes of one ray. `crossing` is where it passes the figure's plane, if it gets that far.
pub data Sight { reflected: Ray, crossing: Point?, landing: Landing }

// The eye rides up and down with the hips.
fn eye_height(height: Height) -> F64 {
  claim (result - face_middle(height)).abs() <= 1e-12

  medium_eye_height + height.rise
}

spec fn face_middle(height: Height) -> F64 {
  match height {
    :pint_sized => 1.0
    :short => 1.2
    :medium => 1.4
    :tall => 1.55
    :towering => 1.7
  }
}

pub fn Scene.eye(self) -> Vector { Vector { y: eye_height(@height), z: @distance } }

// A whole row of the picture shares a strip, which has to be cut from this scene's own surface.
pub fn Scene.look(self, strip: Strip, x: F64) -> Sight {
  proved require identical(strip, @surface.strip(strip.y))
  proved require is_within_width(x) and is_within_height(strip.y)
  claim @is_sight_of(result, x, strip.y)

  patch = strip.patch(x)
  origin = Vector { x, y: strip.y, z: patch.depth }
  reflected = Ray { origin, direction: reflect(origin - @eye(), patch.slope) }
  landing = room.land(reflected)
  Sight { reflected, crossing: @crossing(reflected, landing), landing }
}

// The ray goes from the eye to the surface at (x, y), and bounces off the slope of that very point.
spec fn Scene.is_sight_of(self, sight: Sight, x: F64, y: F64) -> Bool {
  patch = @surface.strip(y).patch(x)
  (eye, spot) = (Vector { y: eye_height(@height), z: @distance }, Vector { x, y, z: patch.depth })
  sight.reflected.origin == spot
    and is_reflection(sight.reflected.direction, spot - eye, patch.slope)
    and identical(sight.landing, room.land(sight.reflected))
    and identical(sight.crossing, @crossing(sight.reflected, sight.landing))
}

fn Scene.crossing(self, ray: Ray, landing: Landing) -> Point? {
  if landing.at.z <= @distance { return none }
  @at_figure(ray)
}

// Where a ray would pass the figure's plane, if no wall were in its way.
fn Scene.at_figure(self, ray: Ray) -> Point {
  at = ray.at((@distance - ray.origin.z) / ray.direction.z)
  Point { x: at.x, y: at.y }
}

pub fn Scene.look_at_center(self, y: F64) -> Sight {
  proved require is_within_height(y)
  claim @is_sight_of(result, 0.0, y)

  @look(@surface.strip(y), 0.0)
}

// How high up the mirror a ray of the center line is.
pub fn center_ray_y(ray: CenterRay) -> F64 {
  claim (result - (0.401 + 0.002 * F64(ray))).abs() <= 1e-12

  surface.bottom + (F64(ray) + 0.5) / F64(center_ray_count) * surface.height
}

// From the bottom of the mirror to the top.
pub fn Scene.heads(self) -> List<Head> {
  // There's one for each separate place where the center line's own rays see the head.
  claim result.size == range_list(0, 800).count(ray => @sees_head(ray) and not @sees_head(ray - 1))
  claim every i in 1..result.size { result[i - 1].end < result[i].start }
  claim every ray in 0..800 {
    @sees_head(ray) == (any head in result { head.start <= ray < head.end })
  }

  // Each is labeled by the way that most of its rays run.
  claim every head in result { is_labeled(@center_line(), head) }

  // A head that isn't marked as folded runs the way that it's labeled, at each of its rays.
  claim every head in result {
    head.is_folded
      or (every ray in head.start..head.end { @runs_down(ray) == (head.facing == :inverted) })
  }

  find_heads(@center_line())
}

fn Scene.center_line(self) -> List<Facing?> {
  // It has the center line's own rays, all of them and in order.
  claim result.size == 800 and (every ray in 0..800 { result[ray] == @glimpse_of(ray) })

  List.filled_by(center_ray_count, ray => @glimpse(ray))
}

// Which way up a ray of the center line sees the head, if it does.
fn Scene.glimpse(self, ray: CenterRay) -> Facing? {
  claim result == @glimpse_of(ray)

  y = center_ray_y(ray)

  // The proof takes far longer without this step.
  prove is_under_rim(y) == (ray < 8 or ray >= 792)
  if is_under_rim(y) { return none }
  at = try @look_at_center(y).crossing
  if not is_on_head(at, @height) { return none }
  twin = @look_at_center(y + twin_gap).reflected
  if @at_figure(twin).y < at.y { :inverted } else { :upright }
}

fn is_under_rim(y: F64) -> Bool {
  y < surface.bottom + surface.rim_overlap or y > surface.top - surface.rim_overlap
}

fn is_on_head(at: Point, height: Height) -> Bool {
  // The face is an oval that's 47 centimeters wide and 44 high.
  spec up = at.y - face_middle(height)
  spec size = at.x * at.x / (0.235 * 0.235) + up * up / (0.22 * 0.22)
  claim if at.x.abs() <= 5.0 and at.y.abs() <= 5.0 {
    if result { size <= 1.000001 } else { size >= 0.999999 }
  }

  above_eye = at.y - eye_height(height)
  Point { x: at.x / head_half_width, y: above_eye / head_half_height }.length() <= 1.0
}

spec fn Scene.glimpse_of(self, ray: Int) -> Facing? {
  if not @sees_head(ray) { none } else if @runs_down(ray) { :inverted } else { :upright }
}

// The rim hides eight rays at each end.
spec fn Scene.sees_head(self, ray: Int) -> Bool {
  opaque
  8 <= ray < 792
    and @look_at_center(center_ray_y(ray)).crossing is some(at)
    and is_on_head(at, @height)
}

// Looking a micrometer higher in the mirror finds a lower part of the figure.
spec fn Scene.runs_down(self, ray: Int) -> Bool {
  opaque
  0 <= ray < 800 and @height_seen(center_ray_y(ray) + 1e-6) < @height_seen(center_ray_y(ray))
}

spec fn Scene.height_seen(self, y: F64) -> F64 {
  require is_within_height(y)

  @at_figure(@look_at_center(y).reflected).y
}

// How high up the mirror the middle of a head is seen.
pub fn middle_of(head: Head) -> F64 {
  (center_ray_y(head.start) + center_ray_y(head.end - 1)) / 2.0
}
