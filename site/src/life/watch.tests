// Counts a world when the page would, for the tests of the borders, the gates and the news. It's
// their model of game.stet's count, and so shares no code with that.
import ./borders { Borders, Fall }
import ./chronicle { Chronicle, News }
import ./world { World }

// What one count has to tell.
pub data Count { news: List<News> = [], falls: List<Fall> = [] }

// Has to be called after each second that the world runs.
pub fn count_if_due(world: World, edit history: Chronicle, edit borders: Borders) -> Count? {
  if world.crowd.now % chronicle.interval != 0 { return none }
  Count {
    news: history.record(world.censuses()),
    falls: borders.judge(world.censuses(), world.bridges, world.traffic, world.crowd.now),
  }
}

pub data Watch {
  world: World,
  borders: Borders = Borders(),
  history: Chronicle = Chronicle(),
  latest: Count = Count {},
}

pub fn Watch.run_to(edit self, seconds: Int) {
  while @world.crowd.now < 1000 * seconds {
    @world.run(1000)
    if count_if_due(@world, edit @history, edit @borders) is some(count) { @latest = count }
  }
}
