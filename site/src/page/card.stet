// The card that tells what the watched animal is thinking.
import icons { Icon }
import page
import ./camera
import ./closing
import ./dodge { Area, Layout, Shift }
import ./presses
import ./session

// What may be in the card's way, besides the toolbar. The style sheet hides any that it covers.
table Neighbor | selector: Str    | is_spare: Bool {
  hint         | ".hint"          | true
  tally        | ".tally"         | true
  toasts       | ".toasts"        | false
  tooltip      | "[role=tooltip]" | false
  zoom         | ".zoom > *"      | false
  mark         | ".mark"          | false
}

// Something that isn't showing has no height.
fn area_of(selector: Str) -> Area? {
  rect = try page.rect(selector)
  if rect.height > 0.0 { Area.around(rect) } else { none }
}

// How far the card is moved, and the neighbors that are hidden because it's over them there.
data Placing { shift: Shift = Shift {}, covered: List<Neighbor> = [] }

// Measures the page, and has dodge.stet choose. Returns none until the card has been laid out.
fn next_placing(who: Size, now: Shift) -> Placing? {
  card = try area_of(".animal-card")
  neighbors = Neighbor.all.filter_map(one => (one, try area_of(one.selector)))
  layout = Layout {
    window: Window.size(),
    home: card.moved(-now.across, -now.down),
    toolbar: try area_of(".toolbar"),
    needed: neighbors.filter(((one, _)) => not one.is_spare).map(((_, area)) => area),
    spare: neighbors.filter(((one, _)) => one.is_spare).map(((_, area)) => area),
  }

  shift = dodge.shift(layout, Area.around(camera.ring_around(who)), now)
  covered = neighbors.filter(((_, area)) => not area.is_clear_of(layout.card_at(shift)))
  Placing { shift, covered: covered.map(((one, _)) => one) }
}

fn close(click: PointerEvent) {
  closing.notice_click(click)
  session.stop_watching()
}

// The same event, measured from the canvas's corner, so that a pinch on the card is like any other.
fn on_canvas(event: PointerEvent) -> PointerEvent {
  PointerEvent { ..event, x: event.client_x, y: event.client_y }
}

pub view Card() {
  var placing = Placing {}

  // The animal and the rest of the page can move at any time.
  task place_on_each_frame {
    run while session.watched is some(who)

    loop {
      if next_placing(who, @placing.shift) is some(next) { @placing = next }
      _ = await Window.next_frame()
    }
  }

  story = session.story else return

  // An element that heard both presses and moves would capture the mouse, and take the button's
  // click.
  <div on.pointermove={presses.drag(on_canvas(event))}>
    <aside
      class="animal-card panel"
      aria-label="The animal that you're watching"
      style.translate="{@placing.shift.across}px {@placing.shift.down}px"
      data-covers={@placing.covered.map(one => one.name).join(" ")}
      on.pointerdown={if event.touch { presses.begin(on_canvas(event), :card) }}
      // A pinch on a trackpad arrives as the wheel, with Ctrl held.
      on.wheel={if event.ctrl { camera.turn_wheel(on_canvas(event)) }}
    >
      <h2>{story.name}</h2>
      <button class="ghost icon small" aria-label="Stop watching" on.click={close(event)}>
        <Icon name={icons.x}/>
      </button>
      <p>{story.plan}</p>
      <p class="muted">{story.food}</p>
    </aside>
  </div>
}
