// What a press of the mouse, a pen or a finger does: it uses the tool, moves the view, or does
// nothing. Each event's place is counted from the canvas's corner.
import shading { Vec2 }
import extra/gestures { Motion }
import ./camera
import ./closing
import ./session

// How long a finger waits for a second one before it uses the tool, in milliseconds.
const pinch_ms = 150.0

// What a press is for. Once it's a pinch, it stays one until the last of its fingers lifts. An
// idle one does nothing, unless it becomes a pinch.
type Grip = undecided(since: F64) | tool | pinch | idle

// A step of a drag, and the places on the plain that it went between when it was made.
data Move { motion: Motion, from: Vec2, to: Vec2 }

var pointers = gestures.Pointers.new()
var grip = Grip.idle

// The moves of a press that's still undecided.
var held_moves = List<Move>()

// When each finger landed, for those that are still down and did so lately.
var landings = Map<Int, F64>()

// A press on the card can only be part of a pinch.
pub type Surface = plain | card

pub fn begin(event: PointerEvent, surface: Surface) {
  decide_by(event.time_stamp)
  @pointers.press(event)
  if @pointers.count() > 1 {
    @grip = :pinch
  } else if surface == :card or closing.is_too_soon(event) {
    @grip = :idle
  } else {
    @grip = if event.touch { :undecided(event.time_stamp) } else { :tool }
    @held_moves.clear()
    session.begin_drag()
  }
}

// A pinch moves the view, whatever tool is in hand.
pub fn drag(event: PointerEvent) {
  motion = @pointers.move(event) else return
  from = camera.place_at(motion.x - motion.dx, motion.y - motion.dy)
  move = Move { motion, from, to: camera.place_at(motion.x, motion.y) }
  decide_by(event.time_stamp)
  match @grip {
    :undecided(_) => @held_moves.push(move)
    :tool => use_tool(move)
    :pinch => camera.follow(motion)
    :idle => {}
  }
}

pub fn lift(event: PointerEvent) {
  is_tap = @pointers.lift(event)
  if @grip is :undecided(_) and @pointers.count() == 0 { take_up_tool() }
  if not is_tap or @grip != :tool { return }

  outcome = session.tap(camera.place_at(event.x, event.y), camera.pixels_per_cell())
  if outcome == :closed_card { closing.notice(event) }
}

// A press that the browser takes away before it's decided does nothing. If it only takes one finger
// of a pinch, the other goes on moving the view.
pub fn cancel(event: PointerEvent) {
  decide_by(event.time_stamp)
  @pointers.cancel(event)
  @grip = if @pointers.count() > 0 { :pinch } else { :idle }
}

// The page calls these two for every pointer, since one finger of a pinch may be on a panel.
pub fn notice_landing(event: PointerEvent) {
  if not event.touch { return }
  @landings.retain((_, time) => event.time_stamp - time <= pinch_ms)
  if @grip is :undecided(_) and not @landings.is_empty() { @grip = :pinch }
  @landings[event.id] = event.time_stamp
}

// A finger that landed on the card is let go here, since the card may have closed under it.
pub fn notice_leaving(event: PointerEvent) {
  _ = @landings.swap_remove(event.id)
  @pointers.cancel(event)
}

// A finger that has stopped sends no events. Frames come after any that are on their way.
task wait_for_second_finger {
  run while @grip is :undecided(_)

  loop { decide_by(await Window.next_frame()) }
}

fn decide_by(now: F64) {
  if @grip is :undecided(since) and now - since > pinch_ms { take_up_tool() }
}

fn take_up_tool() {
  @grip = :tool
  for move in @held_moves { use_tool(move) }
}

fn use_tool(move: Move) {
  match session.tool {
    :fire => session.drag_torch(move.from, move.to)
    :rain => session.drag_shower(move.from, move.to)
    :watch => {
      // Dragging the view away lets an animal go.
      session.stop_watching()
      camera.follow(move.motion)
    }
  }
}
