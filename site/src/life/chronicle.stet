// The recent history of each valley's habits, and the news that comes of it.
import ../land/valley { Valley }
import ../rules/notebook { Side }
import ./census { Census }

pub const interval = 3000
pub const length = 100

pub type News = settled(Valley, Side) | gave_way(Valley, Side) | all_agree(Side)

// `history` has a census for each interval, oldest first. `last_custom` outlasts a dispute, so a
// custom that wavers and recovers makes no news.
pub data Annals { history: List<Census> = [], last_custom: Side? = none }

// That all the valleys agree is told just once, until one of them gives way again.
pub type Chronicle { pub readonly valleys: List<Annals>, has_told_of_agreement: Bool = false }

pub fn Chronicle.new() -> Chronicle {
  Chronicle { valleys: List.filled(Valley.all.size, Annals {}) }
}

spec fn is_true(news: News, censuses: [Census]) -> Bool {
  match news {
    :settled(valley, side) | :gave_way(valley, side) =>
      Int(valley) < censuses.size and censuses[Int(valley)].keeps_to(side)
    :all_agree(side) => every census in censuses { census.keeps_to(side) }
  }
}

pub fn Chronicle.record(edit self, censuses: [Census]) -> List<News> {
  require censuses.size == Valley.all.size

  // Whatever is announced is so at this moment, and so it agrees with the chart.
  claim every item in result { is_true(item, censuses) }

  var news = List<News>()
  for index, edit annals in @valleys {
    if annals.history.size == length { _ = annals.history.remove(0) }
    annals.history.push(censuses[index])

    custom = censuses[index].custom() else continue
    match replace(edit annals.last_custom, custom) {
      none => news.push(:settled(Valley.all[index], custom))
      some(earlier) => if earlier != custom { news.push(:gave_way(Valley.all[index], custom)) }
    }
  }

  if not news.is_empty() { @has_told_of_agreement = false }
  if not @has_told_of_agreement and shared_custom(censuses) is some(side) {
    news.push(:all_agree(side))
    @has_told_of_agreement = true
  }

  news
}

fn shared_custom(censuses: [Census]) -> Side? {
  side = try censuses[0].custom()
  if censuses.all(census => census.custom() == side) { side } else { none }
}
