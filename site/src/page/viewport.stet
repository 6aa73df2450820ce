// The canvas: which part of the plain it shows, and what the pointer does on it.
import browser
import shading { Camera2d, Vec2, vec2 }
import extra/gestures
import ./session
import ../plain/terrain

pub var screen: HTMLCanvasElement? = none
var pointers = gestures.Pointers.new()

// The plain covers the window, so a window of another shape leaves some of it out.
pub fn camera_for(width: F64, height: F64) -> Camera2d {
  shape = vec2(F32(max(width, 1.0)), F32(max(height, 1.0)))
  size = shape * min(terrain.size.x / shape.x, terrain.size.y / shape.y)
  Camera2d { top_left: (terrain.size - size) / 2, size }
}

fn place_of(event: PointerEvent) -> Vec2 {
  camera = camera_for(event.width, event.height)
  camera.top_left + vec2(F32(event.x / event.width), F32(event.y / event.height)) * camera.size
}

pub view Viewport() {
  <canvas
    role="img"
    aria-label="A grassy plain with a river, where herds of antelope graze among burns and lawns."
    on.mount={@screen = element}
    on.pointerdown={@pointers.press(event)}
    on.pointermove={if @pointers.move(event) is not none { session.drag(place_of(event)) }}
    on.pointerup={if @pointers.lift(event) { session.tap(place_of(event)) }}
    on.pointercancel={@pointers.cancel(event)}
  ></canvas>
}
