// The world that the page is showing, and what the viewer can do to it.
import shading { Vec2 }
import widgets/toasts
import ../plain/picking
import ../plain/census { Census }
import ../plain/clock { tick_seconds }
import ../plain/opening
import ../plain/story { Story }
import ../plain/stroke { Stroke }
import ../plain/survey

const ticks_between_censuses = 10

pub table Tool | label: Str | hint: Str {
  fire         | "Fire"     | "Touch the gold grass to set a fire, and watch who sees the smoke."
  rain         | "Rain"     | "Touch to bring a shower. It douses flames, and hurries the shoots on a burn."
  watch        | "Watch"    | "Touch an animal to read its mind, or touch the grass. Drag to look around, and scroll or pinch to go closer."
}

pub var world = opening.world(choose_seed())
pub var census = Census.of(@world)
pub var tool = Tool.fire
pub var is_paused = false
pub var is_hurried = false
pub var shows_thoughts = true
pub var watched: Size? = none
pub live story = @watched.map(who => Story.of(@world, who))
pub live has_lightning = @world.has_lightning
pub live matches_left = @world.matchbox.count()

// The time that has passed since the world's last tick, in seconds.
pub var ahead: F32 = 0

// The torch's stroke in the latest drag, and whether that drag has been told that it has no match.
var drag_stroke = Stroke()
var is_drag_told = false

// Each visit is different, unless the address ends with something like "?seed=7".
fn choose_seed() -> Int {
  (_, asked_for) = Window.address().cut_text("?seed=")
  asked_for?.to_int() else Random.below(1_000_000)
}

pub fn choose(chosen: Tool) { @tool = chosen }

pub fn toggle_pause() { @is_paused = not @is_paused }

pub fn toggle_hurry() { @is_hurried = not @is_hurried }

pub fn toggle_lightning() { @world.has_lightning = not @world.has_lightning }

pub fn toggle_thoughts() { @shows_thoughts = not @shows_thoughts }

// The animals whose thoughts are drawn.
pub fn open_minds() -> List<Size> {
  List
    .filled_by(@world.herds.animals.size, who => Size(who))
    .filter(who => @shows_thoughts or @watched == who)
}

pub fn stop_watching() { @watched = none }

pub fn pass_time(seconds: F32) {
  if @is_paused { return }
  @ahead += if @is_hurried { seconds * 4 } else { seconds }
  while @ahead >= tick_seconds {
    @world.step()
    @ahead -= tick_seconds
    if @world.tick % ticks_between_censuses == 0 { @census = Census.of(@world) }
  }
}

pub type Outcome = closed_card | other

// A tap that does nothing is told why. `cell_pixels` is how wide a cell is drawn.
pub fn tap(at: Vec2, cell_pixels: F32) -> ignorable Outcome {
  match @tool {
    :rain => @world.bring_rain(at)
    :fire => touch_torch(at)
    :watch => return watch(at, cell_pixels)
  }

  :other
}

fn touch_torch(at: Vec2) {
  match @world.touch_torch(at) {
    :tried(:caught) | :out_of_reach => {}
    :tried(:too_short) => toasts.show("There's too little fuel there. Try the gold grass.")
    :tried(:too_wet) => toasts.show("That grass is too wet to burn.")
    :no_match => tell_of_next_match()
  }
}

// With no animal there, it lets go of any that was being watched, and tells of the ground.
fn watch(at: Vec2, cell_pixels: F32) -> Outcome {
  had_card = @watched is not none
  @watched = picking.pick(@world.herds, at, cell_pixels)
  if @watched is not none { return :other }
  if survey.report(@world, at) is some(words) { toasts.show(words) }
  if had_card { :closed_card } else { :other }
}

pub fn begin_drag() { (@drag_stroke, @is_drag_told) = (Stroke(), false) }

pub fn drag_torch(from: Vec2, to: Vec2) {
  wants_match = @world.drag_torch(edit @drag_stroke, from, to)
  if wants_match and not @is_drag_told {
    tell_of_next_match()
    @is_drag_told = true
  }
}

pub fn drag_shower(from: Vec2, to: Vec2) { @world.drag_shower(from, to) }

fn tell_of_next_match() {
  toasts.show("You're out of matches. The next comes in {@world.matchbox.seconds_to_next()} s.")
}
