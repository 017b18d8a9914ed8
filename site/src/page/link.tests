// What a mailer or a person might add. Some of these look like a seed, or aren't valid in a URL.
const extras: List<Text> = [
  "from=mail", "reseed=9", "seeds=9", "next=/?seed=9", "from=seed=9", "a|b[]=%zz", "",
]

const endings: List<Text> = ["", "#", "#top", "#?seed=9", "#&seed=9"]

fn address_with(parameters: [Text], ending: u8) -> Text {
  "/?{parameters.join("&")}{endings[ending % endings.size]}"
}

fn some_extras(choices: [u8]) -> List<Text> { choices.map(choice => extras[choice % extras.size]) }

test "the first seed in a query counts, whatever comes before and after it" (
  seed: Int,
  before: List<u8>,
  after: List<u8>,
  second: Int?,
  ending: u8,
) {
  var parameters = some_extras(before) + ["seed={seed}"] + some_extras(after)
  if second is some(other) { parameters.push("seed={other}") }
  expect seed_in(address_with(parameters, ending)) == seed
}

test "nothing else is taken for a seed" (choices: List<u8>, ending: u8) {
  expect seed_in(address_with(some_extras(choices), ending)) is none
}

expect seed_in("/") is none
expect seed_in("/?seed=+4") == 4
expect seed_in("/?seed=") is none
expect seed_in("/?seed=4.5") is none
expect seed_in("/?seed=four&seed=5") is none
