// Draws the world, from back to front.
import browser
import gpu
import graphics { Frame, Mesh, RenderPass, Texture }
import shading { Camera2d, transparent }
import ../land/trails { crossings }
import ../life/borders { Borders }
import ../life/world { World }
import ../scenery/landscape
import ./ambience
import ./balloons { Balloon }
import ./clouds
import ./facets { Corner }
import ./figures
import ./flags
import ./gates
import ./lamps { Lamp }
import ./light { Light }
import ./placement
import ./puffs
import ./spans { Spans }
import ./strokes { Stroke }
import ./walkways { Plank }

// The parts of the picture that never change, which stay on the GPU.
pub type Scene {
  mountains: Mesh<Corner>,
  timbers: gpu.Buffer<Stroke>,
  planks: gpu.Buffer<Plank>,
  lamp_posts: gpu.Buffer<Stroke>,
  lamps: gpu.Buffer<Lamp>,
}

// What all the layers of one frame share. `blur` is the width of a pixel, in strides.
data Shot { camera: Camera2d, seconds: F32, light: Light, blur: F32 }

pub fn Scene.new() -> Scene {
  Scene {
    mountains: facets.mesh_of(landscape.corners()),
    timbers: gpu.Buffer.of(walkways.supports()),
    planks: gpu.Buffer.of(walkways.valley_planks()),
    lamp_posts: gpu.Buffer.of(lamps.posts()),
    lamps: gpu.Buffer.of(lamps.all()),
  }
}

pub fn Scene.draw(
  self,
  canvas: HTMLCanvasElement,
  world: World,
  borders: Borders,
  camera: Camera2d,
  followed: Int?,
) {
  var frame = Frame.new(canvas)
  seconds = F32(world.crowd.now) / 1000
  shot = Shot { camera, seconds, light: Light.at(seconds), blur: camera.size.y / F32(frame.height) }
  sky = draw_sky(edit frame, shot)
  land = @draw_land(edit frame, sky, shot)
  frame.render_to_screen(shot.light.trough, (edit pass) => {
    pass.camera = camera
    pass.fill(pixel => pixel.sample(land, pixel.uv).rgb())
    draw_in_daylight(edit pass, ambience.waterfalls(seconds) + ambience.smoke(seconds), shot)
    @draw_walkways(edit pass, world, shot)
    draw_gates_and_flags(edit pass, world, borders, shot)
    lamps.draw_glow(edit pass, @lamps, shot.light.darkness, seconds)
    draw_people(edit pass, world, followed, shot)
    draw_in_daylight(edit pass, ambience.geese(seconds), shot)
  })
}

// Clouds are soft, so they can be drawn with fewer pixels than the screen has.
fn draw_sky(edit frame: Frame, shot: Shot) -> Texture {
  shrink = frame.height.ceil_div(600)
  (width, height) = (frame.width.ceil_div(shrink), frame.height.ceil_div(shrink))
  frame.render_to_texture(width, height, transparent, (edit pass) => {
    pass.camera = shot.camera
    pass.fill(pixel => clouds.color_at(pixel.position_2d(), shot.seconds, shot.light))
  })
}

// Only the mountains need the GPU to smooth their edges, so they get a pass of their own.
fn Scene.draw_land(self, edit frame: Frame, sky: Texture, shot: Shot) -> Texture {
  frame.render_to_texture(frame.width, frame.height, transparent, format: :rgba8, (edit pass) => {
    pass.camera = shot.camera
    pass.fill(pixel => pixel.sample(sky, pixel.uv).rgb())
    facets.draw(edit pass, @mountains, sky, shot.light.land)
  })
}

fn Scene.draw_walkways(self, edit pass: RenderPass, world: World, shot: Shot) {
  (tint, blur) = (shot.light.people, shot.blur)
  stains = gpu.Buffer.of(world.stains.by_spot)
  bridges = Spans.of(world.bridges)
  strokes.draw(edit pass, @timbers, tint, blur)
  strokes.draw(edit pass, gpu.Buffer.of(bridges.under), tint, blur)
  walkways.draw(edit pass, gpu.Buffer.of(bridges.planks), stains, tint, blur)
  walkways.draw(edit pass, @planks, stains, tint, blur)
  strokes.draw(edit pass, gpu.Buffer.of(bridges.over), tint, blur)
  strokes.draw(edit pass, @lamp_posts, tint, blur)
}

fn draw_gates_and_flags(edit pass: RenderPass, world: World, borders: Borders, shot: Shot) {
  var lines = List<Stroke>()
  for index, bridge in world.bridges {
    gate = bridge.gate else continue
    lines += gates.strokes_for(crossings[index], gate.is_shut(world.crowd.now))
  }

  for index in borders.flags(world.bridges) {
    lines += flags.strokes_for(crossings[index], shot.seconds)
  }

  strokes.draw(edit pass, gpu.Buffer.of(lines), shot.light.people, shot.blur)
}

fn draw_people(edit pass: RenderPass, world: World, followed: Int?, shot: Shot) {
  flights = world.tours.map(tour => Balloon.of(tour, shot.seconds))
  lines = figures.strokes_for(placement.poses_as_drawn(world), followed)
    + flights.flat_map(balloon => balloon.rigging())
    + world.puffs.flat_map(puff => puffs.strokes_for(puff, world.tours, shot.seconds))
  strokes.draw(edit pass, gpu.Buffer.of(lines), shot.light.people, shot.blur)
  balloons.draw_envelopes(edit pass, flights, shot.light.people, shot.blur)
}

fn draw_in_daylight(edit pass: RenderPass, lines: [Stroke], shot: Shot) {
  strokes.draw(edit pass, gpu.Buffer.of(lines), shot.light.land, shot.blur)
}
