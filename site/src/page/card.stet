// The card that tells what the watched animal is thinking.
import icons { Icon }
import ./session

pub view Card() {
  story = session.story else return

  <aside class="story panel" aria-label="The animal that you're watching">
    <h2>{story.name}</h2>
    <button class="ghost icon small" aria-label="Stop watching" on.click={session.stop_watching()}>
      <Icon name={icons.x}/>
    </button>
    <p>{story.plan}</p>
    <p class="muted">{story.food}</p>
  </aside>
}
