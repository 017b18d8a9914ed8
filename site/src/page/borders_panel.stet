import ../life/borders { Border }
import ./camera
import ./game
import ./words

// The borders that stand, oldest first, under the longest so far.
pub view BordersPanel() {
  var starts_open = Window.matches_media("(min-width: 1100px) and (min-height: 600px)")
  live standing = game.borders.standing

  <details class="panel borders" open={@starts_open}>
    <summary>
      <h2>"Borders"</h2>
      if not @standing.is_empty() { <small>"{@standing.size}"</small> }
    </summary>
    // A row can go while it has the focus, which then stays here.
    <div tabindex="-1">
      if game.borders.longest(game.world.crowd.now) is some(record) {
        <p class="longest">{words.describe_longest(record)}</p>
      }
      if @standing.is_empty() {
        <p>
          "To make a border, build a bridge between a valley that keeps left and one that keeps right."
        </p>
      }
      <ol>
        for border in @standing key border.pair { <li><BorderRow border={border}/></li> }
      </ol>
    </div>
  </details>
}

view BorderRow(border: Border) {
  live crossed = border.times_crossed(game.world.traffic).with_noun("crossing", "crossings")
  live lost = border.seconds_lost(game.world.traffic).with_commas()

  <button
    class="plain"
    class.wavering={border.is_wavering}
    on.click={camera.show_border(border.pair)}
  >
    <b>{words.name_pair(border.pair)}</b>
    <span>{words.describe_age(border.age(game.world.crowd.now))}</span>
    <span>"{@crossed}, {@lost} seconds lost"</span>
    <i>
      if border.is_wavering { "wavering" } else { "holding" }
    </i>
  </button>
}
