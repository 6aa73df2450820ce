// The page: it lets time pass in the world, and draws it on each frame.
import browser
import gpu
import graphics
import widgets/shortcuts
import widgets/toasts
import widgets/tooltips
import ./draw/painter { Painter, Shot }
import ./page/camera
import ./page/card { Card }
import ./page/help { Help }
import ./page/presses
import ./page/session
import ./page/tally { Tally }
import ./page/toolbar { Toolbar }
import ./page/viewport { Viewport }
import ./plain/grazing
import ./plain/herds { Herds }
import ./plain/homing
import ./plain/journeys
import ./plain/land { Land }
import ./plain/matches { Matchbox }
import ./plain/memory
import ./plain/opening
import ./plain/steering
import ./plain/stroke { Stroke }
import ./plain/wildfire { Wildfire }
import ./plain/world { World }
import ./rules/fire { Fire }
import ./rules/grass { Grass }
import ./rules/minds { Minds }

// Nothing on the page can go around the functions that have the claims. Each entry in the books of
// grass has one author, apart from the grass and the lawns that the plain begins with.
claim never uses Grass.grow except [Land.step, Land.new]
claim never uses Grass.graze except [Herds.step, Herds.new]
claim never uses Grass.burn except [Fire.advance]
claim never uses Fire.advance except [Wildfire.step]

// Only the first lawns are old without being grazed, and only the plain's time ages one.
claim never uses Grass.found_old_lawn except [Herds.new]
claim never uses Grass.pass_tick except [Land.step]

// A flame comes from a spark, an ember, a touch or a bolt.
claim never uses Fire.light except [Fire.advance, Fire.light_spot, Wildfire.kindle]
claim never uses Fire.light_spot except [Wildfire.step]
claim never uses Wildfire.kindle except [World.set_fire]

// The viewer has to pay for a fire, and only time brings a match back.
claim never uses World.set_fire except [World.apply_torch, World.step, opening.world]
claim never uses Stroke.catch_at except [World.apply_torch]
claim never uses Matchbox.spend except [World.apply_torch]
claim never uses Matchbox.step except [World.step]

// Animals only learn and leave where it's proved that they go by their own senses.
claim never uses Minds.look except [Herds.step]
claim never uses Minds.lead except [Herds.step]
claim never uses Minds.follow except [Herds.step]
claim never uses Minds.notice_rain except [Herds.look_for_rain]

// They only forget a burn when they tidy their memory, or when a leader ends a journey.
claim never uses Minds.forget except [memory.tidy, steering.lead]
claim never uses Minds.settle except [steering.lead]

// An animal only gets a home by eating, and only leaves for it or forgets it by the rules for that.
claim never uses Minds.make_home except [Herds.feed]
claim never uses Minds.go_home except [homing.consider_going]
claim never uses Minds.reach_home except [homing.check_home]
claim never uses Minds.forget_home except [homing.check_home]

// Within that step, these are the functions whose claims speak of what an animal has been eating.
claim never uses Grass.graze except [grazing.bite, Herds.new]
claim never uses Minds.follow except [journeys.consider_leaving]

var has_gpu: Bool? = none
var keys = shortcuts.Listener()

// A browser may take its GPU away, as after a long sleep, and then have none for a while.
task find_gpu {
  loop {
    @has_gpu = await gpu.start()
    if @has_gpu == true {
      await gpu.lost()
      @has_gpu = none
    }

    await sleep(2s)
  }
}

// Only the painter is on the GPU, so the world outlasts a GPU that's lost.
task play {
  run while @has_gpu == true and viewport.screen is some(canvas)

  var painter = Painter(session.world), last_frame = await Window.next_frame()
  loop {
    now = await Window.next_frame()

    // A hidden tab gets no frames, so the gap is limited.
    seconds = F32(min(now - last_frame, 250.0) / 1000.0)
    last_frame = now
    session.pass_time(seconds)
    camera.keep_up(seconds)
    graphics.resize_to_display(canvas)
    painter.draw(canvas, session.world, Shot {
      camera: camera.framing(),
      ahead: session.ahead,
      open_minds: session.open_minds(),
      watched: session.watched,
    })
  }
}

view Page() {
  <main
    class="dark"
    on.keydown={if @keys.press(event, toolbar.commands) is some(action) { toolbar.perform(action) }}
    on.pointerdown={presses.notice_landing(event)}
    on.pointerup={presses.notice_leaving(event)}
    on.pointercancel={presses.notice_leaving(event)}
    // This is a pinch on a trackpad, which would enlarge the page.
    on.wheel={if event.ctrl { event.prevent_default() }}
  >
    <Viewport/>
    if @has_gpu == false {
      <p class="apology">"This page needs WebGPU."</p>
    } else {
      <Tally/>
      <Card/>
      <Toolbar/>
    }
    if toolbar.shows_help { <Help on.close={toolbar.perform(:help)}/> }
    <toasts.ToastList/>
    <tooltips.Tooltips/>
  </main>
}
