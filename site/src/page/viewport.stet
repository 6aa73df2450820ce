// The canvas, with the keyboard's mark and the zoom buttons over it.
import browser
import extra/zoomable/buttons { Buttons }
import ./camera
import ./keyboard
import ./presses
import ./session

pub var screen: HTMLCanvasElement? = none

pub view Viewport() {
  <canvas
    role="img"
    aria-label="A grassy plain with a river, where herds of antelope graze among burns and lawns. The arrow keys move a mark over it, plus and minus zoom, and Enter uses the chosen tool at the mark."
    tabindex="0"
    class.grab={session.tool == :watch}
    on.mount={@screen = element}
    on.keydown={keyboard.press(event)}
    on.blur={keyboard.lose_focus()}
    on.pointerdown={if event.button == 0 { presses.begin(event, :plain) }}
    on.pointermove={presses.drag(event)}
    on.pointerup={presses.lift(event)}
    on.pointercancel={presses.cancel(event)}
    on.wheel.prevent={camera.turn_wheel(event)}
  ></canvas>
  <div
    class="mark"
    style.left="{keyboard.mark.x * 100}%"
    style.top="{keyboard.mark.y * 100}%"
  ></div>
  <div class="zoom">
    <Buttons
      can_zoom_in={camera.can_zoom_in}
      can_zoom_out={camera.can_zoom_out}
      on.zoom={camera.zoom_by(value)}
    />
  </div>
}
