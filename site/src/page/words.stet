// How the page puts hikers, customs and news into words.
import ../land/trails { Pair }
import ../life/borders { Fall, Record }
import ../life/census { Census }
import ../life/chronicle { News }
import ../rules/hiker { Role }
import ../rules/notebook { Entry, Notebook }

const first_names = """
  Ada Bruno Chiara Dawa Elke Farid Greta Hiro Ines Jonas Kaia Luca Mira Nils Oona Pema Quinn
  Rosa Sami Tove Urs Vera Wen Ximena Yusuf Zofia Anouk Bao Cleo Dario Esme Femi Gil Hana Ivo
  Juno Kofi
  """

// This repeats only after 962 ids, since there are 37 first names and 26 initials.
pub fn name_of(id: Int) -> Text {
  names = first_names.words().list()
  "{names[id % names.size]} {Char(u8('A') + u8(id * 7 % 26))}."
}

pub table describe_role(role: Role) -> Str {
  :local      => "A local"
  :tourist(_) => "A tourist"
  :guide(_)   => "A tour guide"
}

pub fn describe_entry(entry: Entry, owner: Int) -> Text {
  other = entry.other else return "Passed someone back home"
  if entry.yielder == owner { return "Gave way to {name_of(other)}" }
  if entry.yielder == other { return "{name_of(other)} gave way" }
  match entry.fumbles {
    0 => "Passed {name_of(other)}"
    1 => "Bumped {name_of(other)} once"
    else => "Bumped {name_of(other)} twice"
  }
}

pub fn describe_odds(notebook: Notebook) -> Text {
  left = notebook.chance_of_left(false)
  side = if left > 50 { "left" } else { "right" }
  match max(left, 100 - left) {
    50 => "Will toss a coin next time."
    100 => "Will try {side} next time."
    percent => "Is {percent}% likely to try {side} next time."
  }
}

pub fn describe_custom(census: Census) -> Text {
  // The chart goes by the same measure as the news.
  claim (result == "left") == census.keeps_to(:left)
  claim (result == "right") == census.keeps_to(:right)
  claim (result == "too few") == (1 <= census.total() <= 3)
  claim (result == "empty") == (census.total() == 0)

  if census.custom() is some(side) { return side.name }
  if census.total() == 0 {
    "empty"
  } else if census.has_too_few() {
    "too few"
  } else if 2 * census.unsure > census.total() {
    "unsure"
  } else {
    "divided"
  }
}

pub fn describe_news(news: News) -> Text {
  match news {
    :settled(valley, side) => "{valley.title} has settled on keeping {side.name}."
    :gave_way(valley, side) => "{valley.title} has given way, and now keeps {side.name}."
    :all_agree(side) => "All seven valleys have come to keep {side.name}. Can you turn one back?"
  }
}

pub fn name_pair(pair: Pair) -> Text { "{pair.from.title} and {pair.to.title}" }

pub fn describe_age(seconds: Int) -> Text { "{seconds / 60}:{(seconds % 60).zero_pad(2)}" }

pub fn describe_fall(fall: Fall) -> Text {
  "The border between {name_pair(fall.pair)} fell after {describe_age(fall.age)}. "
    + "Both keep {fall.side.name}."
}

pub fn describe_longest(record: Record) -> Text {
  "Longest so far: {name_pair(record.pair)}, {describe_age(record.age)}"
}
