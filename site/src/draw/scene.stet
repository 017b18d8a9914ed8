// Draws the world, from back to front.
import browser
import gpu
import graphics { Frame, Mesh }
import shading { Camera2d }
import ../life/poses
import ../life/world { World }
import ../scenery/landscape
import ./balloons { Balloon }
import ./clouds
import ./facets { Corner }
import ./figures
import ./light { noon }
import ./spans { Spans }
import ./strokes { Stroke }
import ./walkways { Plank }

// The parts of the picture that never change, which stay on the GPU.
pub type Scene { mountains: Mesh<Corner>, supports: gpu.Buffer<Stroke>, planks: gpu.Buffer<Plank> }

pub fn Scene.new() -> Scene {
  Scene {
    mountains: facets.mesh_of(landscape.corners()),
    supports: gpu.Buffer.of(walkways.supports()),
    planks: gpu.Buffer.of(walkways.valley_planks()),
  }
}

pub fn Scene.draw(self, canvas: HTMLCanvasElement, world: World, camera: Camera2d, followed: Int?) {
  var frame = Frame.new(canvas)
  seconds = F32(world.crowd.now) / 1000
  light = noon
  blur = camera.size.y / F32(frame.height)

  // Clouds are soft, so they can be drawn with fewer pixels than the screen has.
  shrink = frame.height.ceil_div(600)
  sky = frame.render_to_texture(
    frame.width.ceil_div(shrink),
    frame.height.ceil_div(shrink),
    shading.transparent,
    (edit pass) => {
      pass.camera = camera
      pass.fill(pixel => clouds.color_at(pixel.position_2d(), seconds, light))
    },
  )

  // Only the mountains need the GPU to smooth their edges, so they get a pass of their own.
  land = frame.render_to_texture(frame.width, frame.height, shading.transparent, (edit pass) => {
    pass.camera = camera
    pass.fill(pixel => pixel.sample(sky, pixel.uv).rgb())
    facets.draw(edit pass, @mountains, sky, light.sun)
  }, format: :rgba8)

  stains = gpu.Buffer.of(world.stains.by_spot)
  bridges = Spans.of(world.bridges)
  flights = world.tours.map(tour => Balloon.of(tour, seconds))
  everyone = poses.of_crowd(world.crowd)
    .map(pose => balloons.in_midair(pose, world.tours, seconds) else pose)
  hikers = gpu.Buffer.of(
    figures.strokes_for(everyone, followed) + flights.flat_map(balloon => balloon.rigging())
  )
  frame.render_to_screen(light.trough, (edit pass) => {
    pass.camera = camera
    pass.fill(pixel => pixel.sample(land, pixel.uv).rgb())
    strokes.draw(edit pass, @supports, light.sun, blur)
    strokes.draw(edit pass, gpu.Buffer.of(bridges.under), light.sun, blur)
    walkways.draw(edit pass, gpu.Buffer.of(bridges.planks), stains, light.sun, blur)
    walkways.draw(edit pass, @planks, stains, light.sun, blur)
    strokes.draw(edit pass, gpu.Buffer.of(bridges.over), light.sun, blur)
    strokes.draw(edit pass, hikers, light.sun, blur)
    balloons.draw_envelopes(edit pass, flights, light.sun, blur)
  })
}
