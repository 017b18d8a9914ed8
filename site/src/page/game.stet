// Runs the page's world, tells its news, and does to it what the viewer asks.
import ../land/valley { Valley }
import ../life/borders { Borders }
import ../life/chronicle { Chronicle }
import ../life/world { World }
import ../rules/notebook { Side }
import ./link
import ./notices { Notices }
import ./words

// If the viewer only watches for this long, a tour turns up by itself.
const surprise_interval = 80_000

pub table Pace | label: Str | speed: Int {
  paused       | "Pause"    | 0
  walking      | "Walk"     | 1
  hurrying     | "Hurry"    | 5
}

pub var world = World(seed())
pub var history = Chronicle()
pub var borders = Borders()
pub var notices = Notices()
pub var pace = Pace.walking
var next_surprise = surprise_interval

fn seed() -> Int { link.seed_in(Window.address()) else Random.below(1_000_000) }

pub fn pass_time(real_milliseconds: Int) {
  before = @world.crowd.now
  @world.run(real_milliseconds * @pace.speed)
  if @world.crowd.now >= @next_surprise {
    @world.send_surprise_tour()
    put_off_surprise()
  }

  if before / chronicle.interval == @world.crowd.now / chronicle.interval { return }
  censuses = @world.censuses()
  for news in @history.record(censuses) { @notices.tell(words.describe_news(news)) }
  for fall in @borders.judge(censuses, @world.bridges, @world.traffic, @world.crowd.now) {
    @notices.tell(words.describe_fall(fall))
  }
}

pub fn toggle_bridge(crossing: Size) {
  @world.toggle_bridge(crossing)
  put_off_surprise()
}

pub fn toggle_gate(crossing: Size) {
  @world.toggle_gate(crossing)
  put_off_surprise()
}

pub fn send_tour(valley: Valley, side: Side) {
  @world.send_tour(valley, side)
  put_off_surprise()
}

pub fn send_home(tour: Int) {
  @world.send_home(tour)
  put_off_surprise()
}

fn put_off_surprise() { @next_surprise = @world.crowd.now + surprise_interval }

pub fn set_pace(chosen: Pace) { @pace = chosen }

pub fn start_over() {
  (@world, @history, @borders, @notices) = (World(seed()), Chronicle(), Borders(), Notices())
  put_off_surprise()
}

pub fn fit_notices(heights: [Size], room: Size) { @notices.fit(heights, room) }

pub fn take_down_notice(id: Int) { @notices.take_down(id) }
