// Which part of the plain the window shows.
import browser
import page { Rect }
import shading { Camera2d, Vec2, vec2 }
import extra/gestures { Motion }
import extra/zoomable/zoom { Extent, Zoom }
import ./session
import ../draw/thoughts { ring_center, ring_radius }
import ../plain/terrain

// How many times closer the view can go than it starts.
const closest = 5.0

// A scale of 1 shows the whole plain. `filling` is the scale at which it filled the window, when
// the view last moved.
var filling = filling_scale()
var view_point = Zoom(scale: @filling)

pub live can_zoom_in = @view_point.scale < closest * @filling
pub live can_zoom_out = @view_point.scale > 1.0

// The whole plain fits the window, so a window of another shape has a margin on two sides.
pub fn extents() -> (Extent, Extent) {
  (width, height) = Window.size()
  cell_pixels = min(F64(width) / F64(terrain.size.x), F64(height) / F64(terrain.size.y))
  (
    Extent.new(F64(width), cell_pixels * F64(terrain.size.x)),
    Extent.new(F64(height), cell_pixels * F64(terrain.size.y)),
  )
}

fn filling_scale() -> F64 {
  (across, down) = extents()
  max(across.frame / across.picture, down.frame / down.picture)
}

// If the window's shape has changed, a view that filled it still does, and one that showed the
// whole plain still shows it.
fn fitted_view() -> Zoom {
  (scale, now) = (@view_point.scale, filling_scale())
  if now == @filling { return @view_point }
  fitted = if scale >= @filling { scale / @filling * now } else { min(scale, now) }
  Zoom(scale: fitted, x: @view_point.x, y: @view_point.y)
}

// The place that's shown at a pixel of the window, which may be in the margin. It's rounded, or a
// pixel at the very edge of the plain could come out just off it.
pub fn place_at(x: F64, y: F64) -> Vec2 {
  ((across, down), shown) = (extents(), fitted_view())
  right = zoom.point_at(x, shown.x, shown.scale, across)
  below = zoom.point_at(y, shown.y, shown.scale, down)
  (vec2(F32(right), F32(below)) * terrain.size * 4096).map(part => part.round()) / 4096
}

// The part of the plain that's in the window, with any margin.
pub fn framing() -> Camera2d {
  (across, down) = extents()
  top_left = place_at(0.0, 0.0)
  Camera2d { top_left, size: place_at(across.frame, down.frame) - top_left }
}

// The place on the plain that's shown at a share of the window's width and height.
pub fn place_shown(share: Vec2) -> Vec2 { framing().top_left + framing().size * share }

// The reverse of `place_shown`.
pub fn share_of(place: Vec2) -> Vec2 { (place - framing().top_left) / framing().size }

// How wide a cell is drawn.
pub fn pixels_per_cell() -> F32 { F32(Window.size().0) / framing().size.x }

// The part of the window that a watched animal and its ring take up.
pub fn ring_around(who: Size) -> Rect {
  cell_pixels = pixels_per_cell()
  corner = (ring_center(session.world, who, session.ahead) - ring_radius - framing().top_left)
    * cell_pixels
  size = F64(ring_radius * 2 * cell_pixels)
  Rect { x: F64(corner.x), y: F64(corner.y), width: size, height: size }
}

// Drifts after the animal that's being watched. Even with none, this brings the view back onto the
// plain if the window's shape has changed.
pub fn keep_up(seconds: F32) {
  target = session.watched.map(who => session.world.herds.animals[who].place_after(session.ahead))
  move_toward(target else place_shown(vec2(0.5, 0.5)), min(seconds * 2, 1))
}

// Moves the middle of the view this share of the way to a place, or as far as the plain allows.
pub fn move_toward(target: Vec2, share: F32) {
  (across, down) = extents()
  shift = (place_shown(vec2(0.5, 0.5)) - target) / framing().size * share
  follow(Motion {
    x: across.frame / 2.0,
    y: down.frame / 2.0,
    dx: F64(shift.x) * across.frame,
    dy: F64(shift.y) * down.frame,
  })
}

pub fn follow(motion: Motion) {
  (across, down) = extents()
  (@view_point, @filling) = (fitted_view(), filling_scale())
  @view_point.follow(motion, across, down, closest * @filling)
}

pub fn zoom_by(scale: F64) {
  (across, down) = extents()
  follow(Motion { x: across.frame / 2.0, y: down.frame / 2.0, scale })
}

pub fn turn_wheel(event: PointerEvent) { follow(gestures.wheel(event, always_zooms: true)) }
