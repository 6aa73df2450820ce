// The page: it steps the world as time passes, and draws it on each frame.
import browser
import gpu
import graphics
import shading { Camera2d, vec2 }
import ./draw/painter { Painter }
import ./plain/clock { tick_seconds }
import ./plain/terrain
import ./plain/world { World }

var screen: HTMLCanvasElement? = none
var has_gpu: Bool? = none
var world = World(1)

// A browser may take its GPU away, as after a long sleep, and then have none for a while.
task find_gpu {
  loop {
    @has_gpu = await gpu.start()
    if @has_gpu == true {
      await gpu.lost()
      @has_gpu = none
    }

    await sleep(2s)
  }
}

task play {
  run while @has_gpu == true and @screen is some(canvas)

  var painter = Painter(@world)
  var last_frame = await Window.next_frame(), unspent: F32 = 0
  loop {
    now = await Window.next_frame()

    // A hidden tab gets no frames, so the gap is limited.
    unspent += F32(min(now - last_frame, 250.0) / 1000.0)
    last_frame = now
    while unspent >= tick_seconds {
      @world.step()
      unspent -= tick_seconds
    }

    graphics.resize_to_display(canvas)
    painter.draw(canvas, @world, unspent, camera_for(canvas))
  }
}

// The plain covers the window, so a window of another shape leaves some of it out.
fn camera_for(canvas: HTMLCanvasElement) -> Camera2d {
  shape = vec2(F32(canvas.width), F32(canvas.height))
  size = shape * min(terrain.size.x / shape.x, terrain.size.y / shape.y)
  Camera2d { top_left: (terrain.size - size) / 2, size }
}

fn touch(event: PointerEvent) {
  camera = camera_for(@screen else return)
  across_window = vec2(F32(event.x / event.width), F32(event.y / event.height))
  _ = @world.set_fire(camera.top_left + across_window * camera.size)
}

view Page() {
  <main>
    <canvas
      role="img"
      aria-label="A grassy plain with a river."
      on.mount={@screen = element}
      on.pointerdown={touch(event)}
    ></canvas>
    if @has_gpu == false { <p>"This page needs WebGPU."</p> }
  </main>
}
