// The canvas: which part of the plain it shows, and what the pointer does on it.
import browser
import page { Rect }
import shading { Camera2d, Vec2, vec2 }
import extra/gestures { Motion }
import extra/zoomable/buttons { Buttons }
import extra/zoomable/zoom { Extent, Zoom }
import ./closing
import ./session
import ../draw/thoughts { ring_center, ring_radius }
import ../plain/terrain

// How many times closer the view can go than it starts.
const closest = 5.0

// How long a finger waits for a second one before it uses the tool, in milliseconds.
const pinch_ms = 150.0

// What a touch is for. Once it's a pinch, it stays one until the last of its fingers lifts. An
// idle one does nothing, unless it becomes a pinch.
type Grip = undecided(since: F64) | tool | pinch | idle

// A step of a drag, and the places on the plain that it went between when it was made.
data Move { motion: Motion, from: Vec2, to: Vec2 }

pub var screen: HTMLCanvasElement? = none
var pointers = gestures.Pointers.new()

// A scale of 1 shows the whole plain. `filling` is the scale at which it filled the window, when
// the view last moved.
var filling = filling_scale()
var view_point = Zoom(scale: @filling)

var grip = Grip.tool

// The moves of a touch that's still undecided.
var held_moves = List<Move>()

// When each finger landed, for those that are still down and did so lately.
var landings = Map<Int, F64>()

// Whether Enter has been pressed since the plain got the focus.
var has_heard_enter = false

// Where Enter uses the tool, as a share of the window's width and height.
var mark = vec2(0.5, 0.5)

// The whole plain fits the window, so a window of another shape has a margin on two sides.
fn extents() -> (Extent, Extent) {
  (width, height) = Window.size()
  cell_pixels = min(F64(width) / F64(terrain.size.x), F64(height) / F64(terrain.size.y))
  (
    Extent.new(F64(width), cell_pixels * F64(terrain.size.x)),
    Extent.new(F64(height), cell_pixels * F64(terrain.size.y)),
  )
}

fn filling_scale() -> F64 {
  (across, down) = extents()
  max(across.frame / across.picture, down.frame / down.picture)
}

// If the window's shape has changed, a view that filled it still does, and one that showed the
// whole plain still shows it.
fn fitted_view() -> Zoom {
  (scale, now) = (@view_point.scale, filling_scale())
  if now == @filling { return @view_point }
  fitted = if scale >= @filling { scale / @filling * now } else { min(scale, now) }
  Zoom(scale: fitted, x: @view_point.x, y: @view_point.y)
}

// The place that's shown at a pixel of the window, which may be in the margin. It's rounded, or a
// pixel at the very edge of the plain could come out just off it.
fn place_at(x: F64, y: F64) -> Vec2 {
  ((across, down), shown) = (extents(), fitted_view())
  right = zoom.point_at(x, shown.x, shown.scale, across)
  below = zoom.point_at(y, shown.y, shown.scale, down)
  (vec2(F32(right), F32(below)) * terrain.size * 4096).map(part => part.round()) / 4096
}

pub fn camera() -> Camera2d {
  (across, down) = extents()
  top_left = place_at(0.0, 0.0)
  Camera2d { top_left, size: place_at(across.frame, down.frame) - top_left }
}

// The place on the plain that's shown at a share of the window's width and height.
fn place_shown(share: Vec2) -> Vec2 { camera().top_left + camera().size * share }

// How wide a cell is drawn.
fn pixels_per_cell() -> F32 { F32(Window.size().0) / camera().size.x }

// The part of the window that a watched animal and its ring take up.
pub fn ring_around(who: Size) -> Rect {
  cell_pixels = pixels_per_cell()
  corner =
    (ring_center(session.world, who, session.ahead) - ring_radius - camera().top_left) * cell_pixels
  size = F64(ring_radius * 2 * cell_pixels)
  Rect { x: F64(corner.x), y: F64(corner.y), width: size, height: size }
}

// Drifts after the animal that's being watched. Even with none, this brings the view back onto the
// plain if the window's shape has changed.
pub fn keep_up(seconds: F32) {
  target = session.watched.map(who => session.world.herds.animals[who].place_after(session.ahead))
  move_toward(target else place_shown(vec2(0.5, 0.5)), min(seconds * 2, 1))
}

// Moves the middle of the view this share of the way to a place, or as far as the plain allows.
fn move_toward(target: Vec2, share: F32) {
  (across, down) = extents()
  shift = (place_shown(vec2(0.5, 0.5)) - target) / camera().size * share
  move_view(Motion {
    x: across.frame / 2.0,
    y: down.frame / 2.0,
    dx: F64(shift.x) * across.frame,
    dy: F64(shift.y) * down.frame,
  })
}

fn move_view(motion: Motion) {
  (across, down) = extents()
  (@view_point, @filling) = (fitted_view(), filling_scale())
  @view_point.follow(motion, across, down, closest * @filling)
}

fn zoom_by(scale: F64) {
  (across, down) = extents()
  move_view(Motion { x: across.frame / 2.0, y: down.frame / 2.0, scale })
}

fn touch(event: PointerEvent) {
  decide_by(event.time_stamp)
  @pointers.press(event)
  if @pointers.count() > 1 {
    @grip = :pinch
    return
  }

  if closing.is_too_soon(event) {
    @grip = :idle
    return
  }

  @grip = if event.touch { :undecided(event.time_stamp) } else { :tool }
  @held_moves.clear()
  session.begin_drag()
}

// The card calls these three, so that a pinch on it is like any other.
pub fn touch_card(event: PointerEvent) {
  if not event.touch { return }
  decide_by(event.time_stamp)
  @pointers.press(on_canvas(event))
  @grip = if @pointers.count() > 1 { :pinch } else { :idle }
}

pub fn drag_on_card(event: PointerEvent) { drag(on_canvas(event)) }

// A pinch on a trackpad arrives as the wheel, with Ctrl held.
pub fn turn_wheel_on_card(event: PointerEvent) {
  if event.ctrl { turn_wheel(on_canvas(event)) }
}

// The same event, measured from the canvas's corner.
fn on_canvas(event: PointerEvent) -> PointerEvent {
  PointerEvent { ..event, x: event.client_x, y: event.client_y }
}

fn turn_wheel(event: PointerEvent) { move_view(gestures.wheel(event, always_zooms: true)) }

// The page calls these two for every pointer, since one finger of a pinch may be on a panel.
pub fn notice_landing(event: PointerEvent) {
  if not event.touch { return }
  @landings.retain((_, time) => event.time_stamp - time <= pinch_ms)
  if @grip is :undecided(_) and not @landings.is_empty() { @grip = :pinch }
  @landings[event.id] = event.time_stamp
}

// A finger that landed on the card is let go here, since the card may have closed under it.
pub fn notice_leaving(event: PointerEvent) {
  _ = @landings.swap_remove(event.id)
  @pointers.cancel(event)
}

// A finger that has stopped sends no events. Frames come after any that are on their way.
task wait_for_second_finger {
  run while @grip is :undecided(_)

  loop { decide_by(await Window.next_frame()) }
}

fn decide_by(now: F64) {
  if @grip is :undecided(since) and now - since > pinch_ms { take_up_tool() }
}

fn take_up_tool() {
  @grip = :tool
  for move in @held_moves { use_tool(move) }
}

// A pinch moves the view, whatever tool is in hand.
fn drag(event: PointerEvent) {
  motion = @pointers.move(event) else return
  from = place_at(motion.x - motion.dx, motion.y - motion.dy)
  move = Move { motion, from, to: place_at(motion.x, motion.y) }
  decide_by(event.time_stamp)
  match @grip {
    :undecided(_) => @held_moves.push(move)
    :tool => use_tool(move)
    :pinch => move_view(motion)
    :idle => {}
  }
}

// Dragging the view away lets an animal go.
fn use_tool(move: Move) {
  if session.tool == :watch {
    session.stop_watching()
    move_view(move.motion)
  } else {
    session.drag(move.from, move.to)
  }
}

fn lift(event: PointerEvent) {
  is_tap = @pointers.lift(event)
  if @grip is :undecided(_) and @pointers.count() == 0 { take_up_tool() }
  if not is_tap or @grip != :tool { return }

  outcome = session.tap(place_at(event.x, event.y), pixels_per_cell())
  if outcome == :closed_card { closing.notice(event) }
}

// A touch that the browser takes away before it's decided does nothing.
fn cancel(event: PointerEvent) {
  decide_by(event.time_stamp)
  @pointers.cancel(event)
  @grip = :pinch
}

// The arrows move the mark, +, - and 0 zoom about it, and Enter uses the tool there. The view keeps
// the mark in its middle, except near the edges of the plain.
fn press(event: KeyEvent) {
  // An Enter that closed the help may still be repeating when the focus comes back here.
  if event.key == "Enter" and (@has_heard_enter or not event.repeat) {
    @has_heard_enter = true
    session.tap(place_shown(@mark), pixels_per_cell())
  }

  (across, down) = extents()
  motion = gestures.key(event, across.frame, down.frame) else return
  step = vec2(F32(motion.dx / across.frame), F32(motion.dy / down.frame))
  if step != Vec2.zero() { session.stop_watching() }
  target = place_shown(@mark - step).max(vec2(0.5, 0.5)).min(terrain.size - 0.5)
  zoom_by(motion.scale)
  move_toward(target, 1)
  @mark = (target - camera().top_left) / camera().size
}

pub view Viewport() {
  <canvas
    role="img"
    aria-label="A grassy plain with a river, where herds of antelope graze among burns and lawns. The arrow keys move a mark over it, plus and minus zoom, and Enter uses the chosen tool at the mark."
    tabindex="0"
    class.grab={session.tool == :watch}
    on.mount={@screen = element}
    on.keydown={press(event)}
    on.blur={@has_heard_enter = false}
    on.pointerdown={if event.button == 0 { touch(event) }}
    on.pointermove={drag(event)}
    on.pointerup={lift(event)}
    on.pointercancel={cancel(event)}
    on.wheel.prevent={turn_wheel(event)}
  ></canvas>
  <div class="mark" style.left="{@mark.x * 100}%" style.top="{@mark.y * 100}%"></div>
  <div class="zoom">
    <Buttons
      can_zoom_in={@view_point.scale < closest * @filling}
      can_zoom_out={@view_point.scale > 1.0}
      on.zoom={zoom_by(value)}
    />
  </div>
}
