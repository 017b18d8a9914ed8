import page
import ./game
import ./notices { Notice }

const reading_time = 5s
const tick = 100ms

// The notices, with the newest on top. Those that wait are laid out unseen, to learn their heights.
// While it `is_covered`, their time doesn't run.
pub view NewsList(is_covered: Bool) {
  var is_tab_visible = Window.is_visible()

  task watch_tab {
    loop {
      await Window.wait_for(["visibilitychange"])
      @is_tab_visible = Window.is_visible()
    }
  }

  task fit {
    restart on game.notices.queue

    loop {
      await next_draw()
      heights = game.notices.queue.map(notice => height_of("#notice-{notice.id}"))
      game.fit_notices(heights, height_of(".news"))
      await Window.wait_for(["resize"])
    }
  }

  <section class="news" aria-label="News" aria-live="polite" tabindex="-1">
    for index, notice in reverse game.notices.queue {
      <NoticeCard
        notice={notice}
        is_waiting={index >= game.notices.shown}
        is_in_sight={@is_tab_visible and not is_covered}
      />
    }
  </section>
}

fn height_of(selector: Str) -> Size {
  box = page.rect(selector) else panic("it has been drawn")
  Size(box.height.ceil().to_int() else panic("a height is a number"))
}

// It stays for as long as the mouse or the focus is on it. One that comes up under a mouse that's
// at rest doesn't, or it would hold up the rest.
view NoticeCard(notice: Notice, is_waiting: Bool, is_in_sight: Bool) {
  var time_left = reading_time
  var is_pointed_at = false
  var has_focus = false

  task count_down {
    run while is_in_sight and not (is_waiting or @is_pointed_at or @has_focus)

    while @time_left > 0s {
      await sleep(tick)
      @time_left -= tick
    }

    game.take_down_notice(notice.id)
  }

  <div
    id="notice-{notice.id}"
    class="toast"
    class.waiting={is_waiting}
    on.pointermove={@is_pointed_at = true}
    on.pointerleave={@is_pointed_at = false}
  >
    <span>{notice.text}</span>
    <button
      class="ghost icon small"
      aria-label="Dismiss"
      on.focus={@has_focus = true}
      on.blur={@has_focus = false}
      on.click={game.take_down_notice(notice.id)}
    >
      "×"
    </button>
  </div>
}
