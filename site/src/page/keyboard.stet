// What the keys do while the plain has the focus. The toolbar has the keys that work anywhere.
import shading { Vec2, vec2 }
import extra/gestures
import ./camera
import ./session
import ../plain/terrain

// Where Enter uses the tool, as a share of the window's width and height.
pub var mark = vec2(0.5, 0.5)

// Whether Enter has been pressed since the plain got the focus.
var has_heard_enter = false

pub fn press(event: KeyEvent) {
  if event.key == "Enter" { press_enter(event) }
  move_mark(event)
}

pub fn lose_focus() { @has_heard_enter = false }

// An Enter that closed the help may still be repeating when the focus comes back to the plain.
fn press_enter(event: KeyEvent) {
  if event.repeat and not @has_heard_enter { return }
  @has_heard_enter = true
  session.tap(camera.place_shown(@mark), camera.pixels_per_cell())
}

// The arrows move it, and +, - and 0 zoom about it. The view keeps it in the middle, except near
// the edges of the plain.
fn move_mark(event: KeyEvent) {
  (across, down) = camera.extents()
  motion = gestures.key(event, across.frame, down.frame) else return
  step = vec2(F32(motion.dx / across.frame), F32(motion.dy / down.frame))
  if step != Vec2.zero() { session.stop_watching() }
  target = camera.place_shown(@mark - step).max(vec2(0.5, 0.5)).min(terrain.size - 0.5)
  camera.zoom_by(motion.scale)
  camera.move_toward(target, 1)
  @mark = camera.share_of(target)
}
