// The page's state, and all that the viewer can do to it.
import shading { vec2 }
import extra/gestures { Motion }
import ../land/valley { Valley }
import ../life/world { World }
import ../rules/notebook { Side }
import ./viewport { Viewport }

pub var world = World(seed())
pub var viewport = Viewport(window_size())

// An address that ends in "?seed=7" always begins the same way.
fn seed() -> Int {
  (_, given) = Window.address().cut_text("?seed=")
  given?.to_int() else Random.below(1_000_000)
}

fn window_size() -> shading.Vec2 {
  (width, height) = Window.size()
  vec2(F32(max(width, 1)), F32(max(height, 1)))
}

pub fn pass_time(milliseconds: Int) {
  @world.run(milliseconds)
  @viewport.resize(window_size())
}

pub fn toggle_bridge(crossing: Size) { @world.toggle_bridge(crossing) }

pub fn send_tour(valley: Valley, side: Side) { @world.send_tour(valley, side) }

pub fn move_view(motion: Motion) { @viewport.follow(motion) }

pub fn magnify(factor: F64) { @viewport.magnify(F32(factor)) }
