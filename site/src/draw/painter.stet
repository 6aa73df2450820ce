// Draws the world, a layer at a time. It holds all that's kept on the GPU.
import browser
import graphics { Frame }
import shading { Camera2d, black }
import ./ground { Ground }
import ./sky { Sky }
import ../plain/world { World }

pub type Painter { ground: Ground }

pub fn Painter.new(world: World) -> Painter { Painter { ground: Ground(world) } }

pub fn Painter.draw(edit self, canvas: HTMLCanvasElement, world: World, camera: Camera2d) {
  @ground.follow(world, 0.25)
  frame = Frame.new(canvas)
  sky = Sky(world.time(), camera.size.y / F32(frame.height))
  frame.render_to_screen(black, (edit pass) => {
    pass.camera = camera
    pass.fill(pixel => @ground.color_at(pixel.position_2d(), sky))
  })
}
