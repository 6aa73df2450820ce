// A few words on how the plain works, and the keys.
import widgets/dialog { Dialog }
import widgets/shortcuts
import ./closing
import ./toolbar
import ../plain/clock
import ../plain/matches
import ../plain/stroke
import ../rules/grass

// The dialog also hears what happens on the backdrop around it.
fn is_on_backdrop(event: PointerEvent) -> Bool {
  not (0.0 <= event.x <= event.width and 0.0 <= event.y <= event.height)
}

pub view Help(on.close) {
  var is_backdrop_pressed = false

  fn close(click: PointerEvent) {
    closing.notice_click(click)
    on.close()
  }

  <Dialog
    class="dark help"
    aria-label="How the plain works"
    on.close={on.close()}
    on.click={if is_on_backdrop(event) { closing.notice_click(event) }}
    // A pinch may enlarge these words, but not the page around them. A browser ignores a backdrop's
    // `touch-action`.
    on.pointerdown={@is_backdrop_pressed = is_on_backdrop(event)}
    on.touchmove={if @is_backdrop_pressed { event.prevent_default() }}
    on.wheel={if not is_on_backdrop(event) { event.stop_propagation() }}
  >
    <h2>"How the plain works"</h2>
    <p>
      "Tall gold grass burns, and is poor food. Short green grass is sweet, and won't carry a flame. "
      "Sweetest of all are the shoots that come up through the ash. A young fire throws embers "
      "downwind, which can start new flames ahead of it, but never beyond a lawn or water."
    </p>
    <p>
      "An antelope that sees smoke remembers where it was. The bubble over its head turns green as it "
      "waits for the shoots. Then it weighs the walk against the lawn that it has, and if it goes, "
      "companions may follow on trust."
    </p>
    <p>
      "Grass that's kept short until {grass.units_for_old_lawn} units have been eaten from it "
      "becomes old lawn, which is deep green with daisies. It can't burn, and lasts until it goes "
      "{grass.ticks_to_lapse / clock.ticks_per_second} seconds without a bite. An antelope with a "
      "little house over it is going home to one."
    </p>
    <p>
      "You have {matches.most} matches, and one comes back every {matches.seconds_per_match} seconds "
      "of the plain's time. A touch or a drag spends one if it lights anything, and a drag only lights "
      "{stroke.reach} cells of its path from where it catches. Rain is free."
    </p>
    <p>
      "Try to make an old lawn of your own: burn a patch near a herd, and keep watering it while they "
      "graze. Or drive a fire at a lawn, or lure a herd over the river by raining on a burn."
    </p>
    <shortcuts.Sheet commands={toolbar.commands}/>
    <p>
      "Tab to the plain, and the arrow keys move a mark over it. Enter uses the tool there, and +, − "
      "and 0 zoom."
    </p>
    <footer><button class="primary" on.click={close(event)}>"Back to the plain"</button></footer>
  </Dialog>
}
