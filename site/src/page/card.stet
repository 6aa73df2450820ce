// The card that tells what the watched animal is thinking.
import icons { Icon }
import page
import ./dodge { Area, Layout }
import ./session
import ./viewport

fn area_of(selector: Str) -> Area? { Area.around(try page.rect(selector)) }

pub view Card() {
  // How far it's lowered from where the style sheet puts it, in pixels.
  var shift = 0

  fn keep_off(who: Size) {
    card = area_of(".story") else return
    layout = Layout {
      home: card.lowered(-@shift),
      tally: area_of(".tally") else return,
      footer: area_of("main > footer") else return,
      window_height: Window.size().1,
    }

    @shift = dodge.shift(layout, Area.around(viewport.ring_around(who)), @shift)
  }

  task keep_off_animal {
    run while session.watched is some(who)

    loop {
      keep_off(who)
      _ = await Window.next_frame()
    }
  }

  story = session.story else return

  <aside
    class="story panel"
    aria-label="The animal that you're watching"
    style.translate="0 {@shift}px"
  >
    <h2>{story.name}</h2>
    <button class="ghost icon small" aria-label="Stop watching" on.click={session.stop_watching()}>
      <Icon name={icons.x}/>
    </button>
    <p>{story.plan}</p>
    <p class="muted">{story.food}</p>
  </aside>
}
