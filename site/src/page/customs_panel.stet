import ../land/valley { Valley }
import ../life/census { Census }
import ../life/chronicle { Chronicle }
import ../rules/notebook { Side }
import ./words

// A ribbon for each valley, which shows how its locals have been divided.
pub view CustomsPanel(record: Chronicle) {
  var starts_open = Window.matches_media("(min-width: 900px) and (min-height: 600px)")

  <details class="panel customs" open={@starts_open}>
    <summary><h2>"Customs"</h2><small>"the last five minutes"</small></summary>
    <ul>
      for valley in Valley.all {
        history = record.valleys[Int(valley)].history
        <li>
          <span>{valley.title}</span>
          <svg
            viewBox="0 0 {chronicle.length - 1} 100"
            preserveAspectRatio="none"
            aria-hidden="true"
          >
            for side in Side.all {
              <polygon class="side-{side.name}" points={band(history, side)}/>
            }
          </svg>
          <b>{history.last().map(words.describe_custom) else "unsure"}</b>
        </li>
      }
    </ul>
  </details>
}

// The outline of one side's share, with the present at the right. Left hangs from the top of the
// ribbon, and right rises from its bottom.
fn band(history: [Census], side: Side) -> Text {
  start = chronicle.length - history.size
  edge = if side == :left { 0 } else { 100 }
  var points = "{start},{edge}"
  for age, census in history {
    count = if side == :left { census.left } else { census.right }
    points += " {start + age},{(edge - 100 * count / max(census.total(), 1)).abs()}"
  }

  points + " {chronicle.length - 1},{edge}"
}

test "a band is as deep as its side's share" {
  history = [Census { left: 1, right: 2, unsure: 1 }, Census { left: 4 }]
  expect band(history, :left) == "98,0 98,25 99,100 99,0"
  expect band(history, :right) == "98,100 98,50 99,100 99,100"
}
