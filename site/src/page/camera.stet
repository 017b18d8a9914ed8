// Steers the view: where the viewer moves it, or after a hiker whom they follow.
import shading { Vec2, exp, vec2 }
import extra/gestures { Motion }
import ../draw/placement
import ../land/trails { Pair }
import ../life/poses { Pose }
import ../life/world { World }
import ./game
import ./viewport { Viewport, close_up_scale }

// Choosing a border shows at least this many strides each way, which takes in its bridges' ends.
const border_view_size: F32 = 40

// Moving the view by hand turns tracking off, but leaves the notebook open.
type Tracking = off | closing_in | keeping_up

pub var viewport = Viewport(window_size())
var followed_id: Int? = none
var tracking = Tracking.off

pub live followed = pose_of(game.world, @followed_id)

fn pose_of(world: World, id: Int?) -> Pose? {
  wanted = try id
  placement.poses_as_drawn(world).first_where(pose => pose.hiker.id == wanted)
}

fn window_size() -> Vec2 {
  (width, height) = Window.size()
  vec2(F32(max(width, 1)), F32(max(height, 1)))
}

// Has to come after the world has had the same time.
pub fn pass_time(milliseconds: Int) {
  @viewport.resize(window_size())
  if @tracking != :off and @followed is some(pose) { track(pose.at, F32(milliseconds) / 1000) }
}

fn track(place: Vec2, seconds: F32) {
  if @viewport.scale() >= close_up_scale { @tracking = :keeping_up }
  share = 1 - exp(-3 * seconds)

  // This aims a little past its goal, or it would never get there.
  if @tracking == :closing_in {
    @viewport.magnify((1.05 * close_up_scale / @viewport.scale()).pow(share))
  }

  // The view hurries when the hiker does, or they would get ahead of it and go under a panel.
  @viewport.drift_toward(place, 1 - (1 - share).powi(max(game.pace.speed, 1)))
}

pub fn move_view(motion: Motion) {
  @viewport.follow(motion)
  @tracking = :off
}

pub fn show_border(pair: Pair) {
  @viewport.frame(pair.middle(), border_view_size)
  @tracking = :off
}

pub fn magnify(factor: F64) {
  @viewport.magnify(F32(factor))
  if @tracking == :closing_in { @tracking = :keeping_up }
}

pub fn follow(id: Int?) {
  @followed_id = id
  @tracking = :closing_in
}

// Follows the hiker who is nearest to the middle of the window. If the view is already following
// someone, it moves on to the next by id, so that everyone has a turn.
pub fn follow_another() {
  everyone = placement.poses_as_drawn(game.world)
  middle = @viewport.to_map(@viewport.window / 2)
  next = if @tracking != :off and @followed is some(current) {
    everyone.min_by(pose => (pose.hiker.id <= current.hiker.id, pose.hiker.id))?.hiker.id
  } else {
    everyone.min_by(pose => (pose.at - middle).length())?.hiker.id
  }

  follow(next)
}

pub fn stop_following() { @followed_id = none }
