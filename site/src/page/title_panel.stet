import icons { Icon }
import widgets/dialog
import ./camera
import ./game { Pace }

// The title, what there is to do, and the controls for time.
pub view TitlePanel() {
  <div class="panel title">
    <details open>
      <summary><h1>"Left or Right"</h1></summary>
      <p>
        "Nobody told these hikers which side to pass on. Each guesses "
        <b class="side-left">"left"</b>
        " or "
        <b class="side-right">"right"</b>
        " from their last five meetings."
      </p>
      <p>
        "Tap " <b>"+"</b> " to build a bridge, "
        <Icon name={icons.fence} role="img" aria-label="the fence"/> " to guard it with a gate, "
        <b class="side-left">"L"</b> " or " <b class="side-right">"R"</b>
        " to send in a tour, or a hiker to read their notebook."
      </p>
    </details>
    <footer>
      <div class="segmented" role="group" aria-label="Speed">
        for pace in Pace.all {
          <button class="small" aria-pressed={game.pace == pace} on.click={game.set_pace(pace)}>
            {pace.label}
          </button>
        }
      </div>
      <button
        class="ghost icon small"
        aria-label="Start over"
        data-tip="Start over"
        on.click={ask_to_start_over()}
      >
        <Icon name={icons.rotate_ccw}/>
      </button>
    </footer>
    <p id="keys">"The arrows, + and − move the view. Enter follows a hiker, and then the next."</p>
  </div>
}

pub action ask_to_start_over() {
  skip if running

  detail = "The bridges will come down, and everyone will forget what they have learned."
  if await dialog.confirm("Start over?", detail: detail, accept: "Forget it all") {
    game.start_over()
    camera.stop_following()
  }
}
