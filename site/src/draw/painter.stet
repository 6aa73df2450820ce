// Draws the world, a layer at a time. It holds all that's kept on the GPU.
import browser
import gpu
import graphics { Frame, RenderPass }
import shading { Camera2d, Vec2, srgb, vec2 }
import ./birds
import ./clouds
import ./figures
import ./flames
import ./ground { Ground }
import ./sky { Sky }
import ./flying_embers { FlyingEmber }
import ./thoughts
import ./trees { Tree }
import ./tufts { Tuft }
import ../plain/terrain
import ../plain/world { World }

const margin = srgb(0x25262d)

pub type Painter { ground: Ground, tufts: gpu.Buffer<Tuft>, grove: List<Tree> }

pub fn Painter.new(world: World) -> Painter {
  Painter { ground: Ground(world), tufts: tufts.scatter(), grove: trees.plant() }
}

// `ahead` is how many seconds have passed since the world's last tick, and `open_minds` has the
// animals whose thoughts are shown.
pub data Shot { camera: Camera2d, ahead: F32, open_minds: List<Size>, watched: Size? }

pub fn Painter.draw(edit self, canvas: HTMLCanvasElement, world: World, shot: Shot) {
  sky = Sky(world.time() + shot.ahead, shot.camera.size.y / F32(max(canvas.height, 1)))
  @ground.follow(world, 0.25)
  tufts.refresh(edit @tufts, @ground, sky)
  Frame.new(canvas).render_to_screen(margin, (edit pass) => {
    pass.camera = shot.camera
    keep_to_plain(edit pass, canvas)
    @draw_grass(edit pass, sky)
    @draw_figures(edit pass, world, shot.ahead, sky)
    pass.fill_with_alpha(:multiply, pixel => sky.dapple(pixel.position_2d()).opaque())
    @draw_smoke(edit pass, world, shot.ahead, sky)

    // Flames are bright enough to show through their own smoke.
    @draw_flames(edit pass, sky)
    draw_birds(edit pass, world, shot.ahead, sky)
    draw_thoughts(edit pass, world, shot, sky)
    draw_embers(edit pass, world, shot.ahead, sky)
    draw_weather(edit pass, world, shot.ahead, sky)
  })
}

// Nothing is drawn on the margin, not even a cloud.
fn keep_to_plain(edit pass: RenderPass, canvas: HTMLCanvasElement) {
  (left, top) = nearest_pixel(Vec2.zero(), pass.camera, canvas)
  (right, bottom) = nearest_pixel(terrain.size, pass.camera, canvas)
  pass.set_scissor(left, top, right - left, bottom - top)
}

fn nearest_pixel(place: Vec2, camera: Camera2d, canvas: HTMLCanvasElement) -> (Int, Int) {
  pixel =
    (place - camera.top_left) / camera.size * vec2(F32(canvas.width), F32(canvas.height)) + 0.5
  (pixel.x.to_int_clamped(0, canvas.width), pixel.y.to_int_clamped(0, canvas.height))
}

fn Painter.draw_grass(self, edit pass: RenderPass, sky: Sky) {
  pass.fill(pixel => @ground.color_at(pixel.position_2d(), sky))
  pass.draw_quads(@tufts, :alpha, tuft => tuft.quad(), (pixel, tuft) => tuft.color_at(pixel, sky))
}

fn Painter.draw_flames(self, edit pass: RenderPass, sky: Sky) {
  pass.draw_quads(
    @tufts,
    :alpha,
    tuft => flames.tongue_quad(tuft, sky),
    (pixel, tuft) => flames.tongue_color(tuft, pixel, sky),
  )
  pass.draw_quads(
    @tufts,
    :add,
    tuft => flames.mote_quad(tuft, sky),
    (pixel, _) => flames.mote_color(pixel),
  )
}

fn Painter.draw_smoke(self, edit pass: RenderPass, world: World, ahead: F32, sky: Sky) {
  pass.draw_quads(
    gpu.Buffer.of(world.puffs),
    :alpha,
    puff => flames.puff_quad(puff, ahead),
    (pixel, puff) => flames.puff_color(puff, pixel, @ground, sky),
  )
}

fn Painter.draw_figures(self, edit pass: RenderPass, world: World, ahead: F32, sky: Sky) {
  standing = gpu.Buffer.of(figures.line_up(@grove, world, ahead))
  pass.draw_quads(
    standing,
    :alpha,
    figure => figure.shadow_quad(sky),
    (pixel, figure) => figure.shadow_at(pixel, sky),
  )
  pass.draw_quads(
    standing,
    :alpha,
    figure => figure.quad(),
    (pixel, figure) => figure.color_at(pixel, @ground, sky),
  )
}

fn draw_birds(edit pass: RenderPass, world: World, ahead: F32, sky: Sky) {
  flying = gpu.Buffer.of(birds.of(world.flock, ahead, sky))
  pass.draw_quads(flying, :alpha, bird => bird.quad(), (pixel, bird) => bird.color_at(pixel, sky))
}

fn draw_thoughts(edit pass: RenderPass, world: World, shot: Shot, sky: Sky) {
  var symbols = shot.open_minds.flat_map(who => thoughts.symbols_of(world, who, shot.ahead))
  if shot.watched is some(who) {
    symbols.append(thoughts.spotlight_on(world, who, shot.ahead))
  }

  pass.draw_quads(
    gpu.Buffer.of(symbols),
    :alpha,
    symbol => symbol.quad(sky),
    (pixel, symbol) => symbol.color_at(pixel, sky),
  )
}

fn draw_embers(edit pass: RenderPass, world: World, ahead: F32, sky: Sky) {
  pass.draw_quads(
    gpu.Buffer.of(world.wildfire.embers.map(ember => FlyingEmber.of(ember, world.tick, ahead))),
    :alpha,
    ember => ember.quad(sky),
    (pixel, ember) => ember.color_at(pixel, sky),
  )
}

fn draw_weather(edit pass: RenderPass, world: World, ahead: F32, sky: Sky) {
  overhead = gpu.Buffer.of(world.weather.clouds.map(cloud => cloud.after(ahead, sky.wind)))
  pass.draw_quads(
    overhead,
    :alpha,
    cloud => clouds.shadow_quad(cloud),
    (pixel, cloud) => clouds.shadow_color(cloud, pixel),
  )
  pass.draw_quads(
    overhead,
    :alpha,
    cloud => clouds.fall_quad(cloud),
    (pixel, cloud) => clouds.fall_color(cloud, pixel, sky),
  )
  pass.draw_quads(
    overhead,
    :alpha,
    cloud => clouds.body_quad(cloud),
    (pixel, cloud) => clouds.body_color(cloud, pixel, sky),
  )
}
