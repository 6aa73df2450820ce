// Draws the world, a layer at a time. It holds all that's kept on the GPU.
import browser
import gpu
import graphics { Frame, RenderPass }
import shading { Camera2d, black }
import ./figures
import ./ground { Ground }
import ./sky { Sky }
import ./trees { Tree }
import ./tufts { Tuft }
import ../plain/world { World }

pub type Painter { ground: Ground, tufts: gpu.Buffer<Tuft>, grove: List<Tree> }

pub fn Painter.new(world: World) -> Painter {
  Painter { ground: Ground(world), tufts: tufts.scatter(), grove: trees.plant() }
}

pub fn Painter.draw(edit self, canvas: HTMLCanvasElement, world: World, camera: Camera2d) {
  sky = Sky(world.time(), camera.size.y / F32(max(canvas.height, 1)))
  @ground.follow(world, 0.25)
  tufts.refresh(edit @tufts, @ground, sky)
  Frame.new(canvas).render_to_screen(black, (edit pass) => {
    pass.camera = camera
    @draw_grass(edit pass, sky)
    @draw_figures(edit pass, sky)
  })
}

fn Painter.draw_grass(self, edit pass: RenderPass, sky: Sky) {
  pass.fill(pixel => @ground.color_at(pixel.position_2d(), sky))
  pass.draw_quads(@tufts, :alpha, tuft => tuft.quad(), (pixel, tuft) => tuft.color_at(pixel, sky))
}

fn Painter.draw_figures(self, edit pass: RenderPass, sky: Sky) {
  standing = gpu.Buffer.of(figures.line_up(@grove))
  pass.draw_quads(
    standing,
    :alpha,
    figure => figure.shadow_quad(sky),
    (pixel, figure) => figure.shadow_at(pixel, sky),
  )
  pass.draw_quads(
    standing,
    :alpha,
    figure => figure.quad(),
    (pixel, figure) => figure.color_at(pixel, @ground, sky),
  )
}
