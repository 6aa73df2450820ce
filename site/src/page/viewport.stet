// The canvas, and what the pointer does on it.
import browser
import shading { Vec2 }
import extra/gestures { Motion }
import extra/zoomable/buttons { Buttons }
import ./camera
import ./closing
import ./keyboard
import ./session

// How long a finger waits for a second one before it uses the tool, in milliseconds.
const pinch_ms = 150.0

// What a touch is for. Once it's a pinch, it stays one until the last of its fingers lifts. An
// idle one does nothing, unless it becomes a pinch.
type Grip = undecided(since: F64) | tool | pinch | idle

// A step of a drag, and the places on the plain that it went between when it was made.
data Move { motion: Motion, from: Vec2, to: Vec2 }

pub var screen: HTMLCanvasElement? = none
var pointers = gestures.Pointers.new()

var grip = Grip.tool

// The moves of a touch that's still undecided.
var held_moves = List<Move>()

// When each finger landed, for those that are still down and did so lately.
var landings = Map<Int, F64>()

fn touch(event: PointerEvent) {
  decide_by(event.time_stamp)
  @pointers.press(event)
  if @pointers.count() > 1 {
    @grip = :pinch
    return
  }

  if closing.is_too_soon(event) {
    @grip = :idle
    return
  }

  @grip = if event.touch { :undecided(event.time_stamp) } else { :tool }
  @held_moves.clear()
  session.begin_drag()
}

// The card calls these three, so that a pinch on it is like any other.
pub fn touch_card(event: PointerEvent) {
  if not event.touch { return }
  decide_by(event.time_stamp)
  @pointers.press(on_canvas(event))
  @grip = if @pointers.count() > 1 { :pinch } else { :idle }
}

pub fn drag_on_card(event: PointerEvent) { drag(on_canvas(event)) }

// A pinch on a trackpad arrives as the wheel, with Ctrl held.
pub fn turn_wheel_on_card(event: PointerEvent) {
  if event.ctrl { camera.turn_wheel(on_canvas(event)) }
}

// The same event, measured from the canvas's corner.
fn on_canvas(event: PointerEvent) -> PointerEvent {
  PointerEvent { ..event, x: event.client_x, y: event.client_y }
}

// The page calls these two for every pointer, since one finger of a pinch may be on a panel.
pub fn notice_landing(event: PointerEvent) {
  if not event.touch { return }
  @landings.retain((_, time) => event.time_stamp - time <= pinch_ms)
  if @grip is :undecided(_) and not @landings.is_empty() { @grip = :pinch }
  @landings[event.id] = event.time_stamp
}

// A finger that landed on the card is let go here, since the card may have closed under it.
pub fn notice_leaving(event: PointerEvent) {
  _ = @landings.swap_remove(event.id)
  @pointers.cancel(event)
}

// A finger that has stopped sends no events. Frames come after any that are on their way.
task wait_for_second_finger {
  run while @grip is :undecided(_)

  loop { decide_by(await Window.next_frame()) }
}

fn decide_by(now: F64) {
  if @grip is :undecided(since) and now - since > pinch_ms { take_up_tool() }
}

fn take_up_tool() {
  @grip = :tool
  for move in @held_moves { use_tool(move) }
}

// A pinch moves the view, whatever tool is in hand.
fn drag(event: PointerEvent) {
  motion = @pointers.move(event) else return
  from = camera.place_at(motion.x - motion.dx, motion.y - motion.dy)
  move = Move { motion, from, to: camera.place_at(motion.x, motion.y) }
  decide_by(event.time_stamp)
  match @grip {
    :undecided(_) => @held_moves.push(move)
    :tool => use_tool(move)
    :pinch => camera.follow(motion)
    :idle => {}
  }
}

// Dragging the view away lets an animal go.
fn use_tool(move: Move) {
  if session.tool == :watch {
    session.stop_watching()
    camera.follow(move.motion)
  } else {
    session.drag(move.from, move.to)
  }
}

fn lift(event: PointerEvent) {
  is_tap = @pointers.lift(event)
  if @grip is :undecided(_) and @pointers.count() == 0 { take_up_tool() }
  if not is_tap or @grip != :tool { return }

  outcome = session.tap(camera.place_at(event.x, event.y), camera.pixels_per_cell())
  if outcome == :closed_card { closing.notice(event) }
}

// A touch that the browser takes away before it's decided does nothing.
fn cancel(event: PointerEvent) {
  decide_by(event.time_stamp)
  @pointers.cancel(event)
  @grip = :pinch
}

pub view Viewport() {
  <canvas
    role="img"
    aria-label="A grassy plain with a river, where herds of antelope graze among burns and lawns. The arrow keys move a mark over it, plus and minus zoom, and Enter uses the chosen tool at the mark."
    tabindex="0"
    class.grab={session.tool == :watch}
    on.mount={@screen = element}
    on.keydown={keyboard.press(event)}
    on.blur={keyboard.lose_focus()}
    on.pointerdown={if event.button == 0 { touch(event) }}
    on.pointermove={drag(event)}
    on.pointerup={lift(event)}
    on.pointercancel={cancel(event)}
    on.wheel.prevent={camera.turn_wheel(event)}
  ></canvas>
  <div
    class="mark"
    style.left="{keyboard.mark.x * 100}%"
    style.top="{keyboard.mark.y * 100}%"
  ></div>
  <div class="zoom">
    <Buttons
      can_zoom_in={camera.can_zoom_in}
      can_zoom_out={camera.can_zoom_out}
      on.zoom={camera.zoom_by(value)}
    />
  </div>
}
