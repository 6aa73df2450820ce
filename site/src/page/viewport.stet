// The canvas: which part of the plain it shows, and what the pointer does on it.
import browser
import shading { Camera2d, Vec2, vec2 }
import extra/gestures { Motion }
import extra/zoomable/buttons { Buttons }
import extra/zoomable/zoom { Extent, Zoom }
import ./session
import ../plain/terrain

const closest = 5.0

pub var screen: HTMLCanvasElement? = none
var pointers = gestures.Pointers.new()
var view_point = Zoom()

// A touch that has had two fingers is a pinch until the last of them lifts.
var is_pinch = false

// Where Enter uses the tool, as a share of the window's width and height.
var aim = vec2(0.5, 0.5)

// The plain covers the window, so a window of another shape leaves some of it to be dragged in.
fn extents() -> (Extent, Extent) {
  (width, height) = Window.size()
  cell_pixels = max(F64(width) / F64(terrain.size.x), F64(height) / F64(terrain.size.y))
  (
    Extent.new(F64(width), cell_pixels * F64(terrain.size.x)),
    Extent.new(F64(height), cell_pixels * F64(terrain.size.y)),
  )
}

// The place on the plain that's shown at a pixel of the window.
fn place_at(x: F64, y: F64) -> Vec2 {
  (across, down) = extents()
  right = zoom.point_at(x, @view_point.x, @view_point.scale, across)
  below = zoom.point_at(y, @view_point.y, @view_point.scale, down)
  vec2(F32(right), F32(below)) * terrain.size
}

pub fn camera() -> Camera2d {
  (across, down) = extents()
  top_left = place_at(0.0, 0.0)
  Camera2d { top_left, size: place_at(across.frame, down.frame) - top_left }
}

// The place on the plain that's shown at a share of the window's width and height.
fn place_shown(share: Vec2) -> Vec2 { camera().top_left + camera().size * share }

// Drifts after the animal that's being watched. Even with none, this brings the view back onto the
// plain if the window's shape has changed.
pub fn keep_up(seconds: F32) {
  target = session.watched.map(who => session.world.herds.animals[who].place_after(session.ahead))
  move_toward(target else place_shown(vec2(0.5, 0.5)), min(seconds * 2, 1))
}

// Moves the middle of the view this share of the way to a place, or as far as the plain allows.
fn move_toward(target: Vec2, share: F32) {
  (across, down) = extents()
  shift = (place_shown(vec2(0.5, 0.5)) - target) / camera().size * share
  move_view(Motion {
    x: across.frame / 2.0,
    y: down.frame / 2.0,
    dx: F64(shift.x) * across.frame,
    dy: F64(shift.y) * down.frame,
  })
}

fn move_view(motion: Motion) {
  (across, down) = extents()
  @view_point.follow(motion, across, down, closest)
}

fn zoom_by(scale: F64) {
  (across, down) = extents()
  move_view(Motion { x: across.frame / 2.0, y: down.frame / 2.0, scale })
}

fn touch(event: PointerEvent) {
  @pointers.press(event)
  @is_pinch = @pointers.count() > 1
  session.begin_drag()
}

// A pinch moves the view, whatever tool is in hand. Dragging the view away lets an animal go.
fn drag(motion: Motion) {
  if @is_pinch {
    move_view(motion)
  } else if session.tool == :watch {
    session.stop_watching()
    move_view(motion)
  } else {
    session.drag(place_at(motion.x - motion.dx, motion.y - motion.dy), place_at(motion.x, motion.y))
  }
}

// The arrows move the aim, +, - and 0 zoom about it, and Enter uses the tool there. The view keeps
// the aim in its middle, except near the edges of the plain.
fn press(event: KeyEvent) {
  if event.key == "Enter" { session.tap(place_shown(@aim)) }
  (across, down) = extents()
  motion = gestures.key(event, across.frame, down.frame) else return
  step = vec2(F32(motion.dx / across.frame), F32(motion.dy / down.frame))
  if step != Vec2.zero() { session.stop_watching() }
  target = place_shown(@aim - step).max(vec2(0.5, 0.5)).min(terrain.size - 0.5)
  zoom_by(motion.scale)
  move_toward(target, 1)
  @aim = (target - camera().top_left) / camera().size
}

pub view Viewport() {
  <canvas
    role="img"
    aria-label="A grassy plain with a river, where herds of antelope graze among burns and lawns. The arrow keys move a mark over it, plus and minus zoom, and Enter uses the chosen tool at the mark."
    tabindex="0"
    class.grab={session.tool == :watch}
    on.mount={@screen = element}
    on.keydown={press(event)}
    on.pointerdown={if event.button == 0 { touch(event) }}
    on.pointermove={if @pointers.move(event) is some(motion) { drag(motion) }}
    on.pointerup={if @pointers.lift(event) { session.tap(place_at(event.x, event.y)) }}
    on.pointercancel={@pointers.cancel(event)}
    on.wheel.prevent={move_view(gestures.wheel(event, always_zooms: true))}
  ></canvas>
  <div class="aim" style.left="{@aim.x * 100}%" style.top="{@aim.y * 100}%"></div>
  <div class="zoom">
    <Buttons
      can_zoom_in={@view_point.scale < closest}
      can_zoom_out={@view_point.scale > 1.0}
      on.zoom={zoom_by(value)}
    />
  </div>
}
