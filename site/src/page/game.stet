// The page's state, and all that the viewer can do to it.
import shading { Vec2, exp, vec2 }
import extra/gestures { Motion }
import ../draw/placement
import ../land/trails { Pair }
import ../land/valley { Valley }
import ../life/borders { Borders }
import ../life/chronicle { Chronicle }
import ../life/poses { Pose }
import ../life/world { World }
import ../rules/notebook { Side }
import ./link
import ./notices { Notices }
import ./presses
import ./viewport { Viewport, close_up_scale }
import ./words

// Choosing a border shows at least this many strides each way, which takes in its bridges' ends.
const border_view_size: F32 = 40

// How far from a hiker a tap may land, in pixels.
const tap_reach: F32 = 36

// Where a hiker's middle is from their feet, and how far they reach from there, in strides.
const chest = vec2(0, -0.8)
const body_reach = vec2(0.3, 0.8)

// If the viewer only watches for this long, a tour turns up by itself.
const surprise_interval = 80_000

pub table Pace | label: Str | speed: Int {
  paused       | "Pause"    | 0
  walking      | "Walk"     | 1
  hurrying     | "Hurry"    | 5
}

// Moving the view by hand turns tracking off, but leaves the notebook open.
type Tracking = off | closing_in | keeping_up

pub var world = World(seed())
pub var history = Chronicle()
pub var borders = Borders()
pub var notices = Notices()
pub var viewport = Viewport(window_size())
pub var pace = Pace.walking
var next_surprise = surprise_interval
var followed_id: Int? = none
var tracking = Tracking.off

pub live followed = pose_of(@world, @followed_id)

fn pose_of(world: World, id: Int?) -> Pose? {
  wanted = try id
  placement.poses_as_drawn(world).first_where(pose => pose.hiker.id == wanted)
}

fn seed() -> Int { link.seed_in(Window.address()) else Random.below(1_000_000) }

fn window_size() -> Vec2 {
  (width, height) = Window.size()
  vec2(F32(max(width, 1)), F32(max(height, 1)))
}

pub fn pass_time(milliseconds: Int) {
  run_world(milliseconds * @pace.speed)
  @viewport.resize(window_size())
  if @tracking != :off and @followed is some(pose) { track(pose.at, F32(milliseconds) / 1000) }
}

fn run_world(milliseconds: Int) {
  before = @world.crowd.now
  @world.run(milliseconds)
  if @world.crowd.now >= @next_surprise {
    @world.send_surprise_tour()
    put_off_surprise()
  }

  if before / chronicle.interval == @world.crowd.now / chronicle.interval { return }
  censuses = @world.censuses()
  for news in @history.record(censuses) { @notices.tell(words.describe_news(news)) }
  for fall in @borders.judge(censuses, @world.bridges, @world.traffic, @world.crowd.now) {
    @notices.tell(words.describe_fall(fall))
  }
}

fn track(place: Vec2, seconds: F32) {
  if @viewport.scale() >= close_up_scale { @tracking = :keeping_up }
  share = 1 - exp(-3 * seconds)

  // This aims a little past its goal, or it would never get there.
  if @tracking == :closing_in {
    @viewport.magnify((1.05 * close_up_scale / @viewport.scale()).pow(share))
  }

  // The view hurries when the hiker does, or they would get ahead of it and go under a panel.
  @viewport.drift_toward(place, 1 - (1 - share).powi(max(@pace.speed, 1)))
}

pub fn toggle_bridge(crossing: Size) {
  @world.toggle_bridge(crossing)
  put_off_surprise()
}

pub fn toggle_gate(crossing: Size) {
  @world.toggle_gate(crossing)
  put_off_surprise()
}

pub fn send_tour(valley: Valley, side: Side) {
  @world.send_tour(valley, side)
  put_off_surprise()
}

pub fn send_home(tour: Int) {
  @world.send_home(tour)
  put_off_surprise()
}

fn put_off_surprise() { @next_surprise = @world.crowd.now + surprise_interval }

pub fn set_pace(chosen: Pace) { @pace = chosen }

pub fn start_over() {
  (@world, @history, @borders, @followed_id) = (World(seed()), Chronicle(), Borders(), none)
  @notices = Notices()
  put_off_surprise()
}

pub fn fit_notices(heights: [Size], room: Size) { @notices.fit(heights, room) }

pub fn take_down_notice(id: Int) { @notices.take_down(id) }

pub fn move_view(motion: Motion) {
  @viewport.follow(motion)
  @tracking = :off
}

pub fn show_border(pair: Pair) {
  @viewport.frame(pair.middle(), border_view_size)
  @tracking = :off
}

pub fn magnify(factor: F64) {
  @viewport.magnify(F32(factor))
  if @tracking == :closing_in { @tracking = :keeping_up }
}

// Of the hikers who are in sight, finds the nearest to this pixel, or nobody if none is near.
pub fn hiker_at(pixel: Vec2) -> Int? {
  feet = @viewport.to_map(pixel) - chest
  reach = max(1, tap_reach / @viewport.scale())
  placement.poses_as_drawn(@world)
    .filter(pose => (pose.at - feet).length() < reach and is_in_sight(pose))
    .min_by(pose => (pose.at - feet).length())?.hiker.id
}

fn is_in_sight(pose: Pose) -> Bool {
  presses.is_in_sight(@viewport.to_window(pose.at + chest), body_reach * @viewport.scale())
}

pub fn follow(id: Int?) {
  @followed_id = id
  @tracking = :closing_in
}

// Follows the hiker who is nearest to the middle of the window. If the view is already following
// someone, it moves on to the next by id, so that everyone has a turn.
pub fn follow_another() {
  everyone = placement.poses_as_drawn(@world)
  middle = @viewport.to_map(@viewport.window / 2)
  next = if @tracking != :off and @followed is some(current) {
    everyone.min_by(pose => (pose.hiker.id <= current.hiker.id, pose.hiker.id))?.hiker.id
  } else {
    everyone.min_by(pose => (pose.at - middle).length())?.hiker.id
  }

  follow(next)
}

pub fn stop_following() { @followed_id = none }
