// The page: it finds a GPU, and then moves the world on and draws it at every frame.
import browser
import gpu
import graphics
import extra/gestures
import extra/zoomable/buttons
import widgets/dialog { ConfirmDialog }
import widgets/toasts { ToastList }
import widgets/tooltips { Tooltips }
import ./draw/scene { Scene }
import ./land/trails
import ./land/valley { Valley }
import ./page/borders_panel { BordersPanel }
import ./page/customs_panel { CustomsPanel }
import ./page/game
import ./page/markers { BridgeButton, GateButton, Signpost }
import ./page/notebook_card { NotebookCard }
import ./page/title_panel { TitlePanel }

// A hidden tab gets no frames, so a longer gap than this isn't made up for.
const longest_frame = 250

var screen: HTMLCanvasElement? = none
var has_gpu: Bool? = none

// A browser may take its GPU away, as after a long sleep, and then have none for a while.
task find_gpu {
  loop {
    @has_gpu = await gpu.start()
    if @has_gpu == true {
      await gpu.lost()
      @has_gpu = none
    }

    await sleep(2s)
  }
}

task play {
  run while @has_gpu == true and @screen is some(canvas)

  scene = Scene()
  var last_frame = (await Window.next_frame()).round()
  loop {
    now = (await Window.next_frame()).round()
    game.pass_time((now - last_frame).to_int_clamped(0, longest_frame))
    last_frame = now
    graphics.resize_to_display(canvas)
    scene.draw(canvas, game.world, game.borders, game.viewport.camera(), game.followed?.hiker.id)
  }
}

view Page() {
  <main class="light">
    if @has_gpu == false {
      <p class="alert no-gpu">"This page needs a browser that has WebGPU."</p>
    } else {
      <Mountains/>
      <TitlePanel/>
      <CustomsPanel record={game.history}/>
      <BordersPanel/>
      if game.followed is some(pose) {
        <NotebookCard hiker={pose.hiker} on.close={game.stop_following()}/>
      }
    }
    <ConfirmDialog/>
    <ToastList/>
    <Tooltips/>
  </main>
}

view Mountains() {
  var pointers = gestures.Pointers()

  // A phone may turn a near miss into a click on the button, which would press it a second time.
  var has_pressed_button = false

  fn handle_lift(event: PointerEvent) {
    is_tap = @pointers.lift(event)
    @has_pressed_button = is_tap and markers.press_nearest(event.client_x, event.client_y)
    if is_tap and not @has_pressed_button { game.tap(event.x, event.y) }
  }

  <div class="map" on.wheel.prevent={game.move_view(gestures.wheel(event, always_zooms: true))}>
    <canvas
      role="img"
      aria-label="Seven mountain valleys above the clouds, where hikers meet on narrow walkways."
      on.mount={@screen = element}
      tabindex="0"
      aria-describedby="keys"
      on.keydown={handle_key(event)}
      on.pointerdown={if event.button == 0 { @pointers.press(event) }}
      on.pointermove={if @pointers.move(event) is some(motion) { game.move_view(motion) }}
      on.pointerup={handle_lift(event)}
      on.touchend={if @has_pressed_button { event.prevent_default() }}
      on.pointercancel={@pointers.cancel(event)}
    ></canvas>
    for valley in Valley.all { <Signpost valley={valley}/> }
    for index in 0..trails.crossings.size { <BridgeButton index={index}/> }
    for index in 0..trails.crossings.size { <GateButton index={index}/> }
    <buttons.Buttons
      can_zoom_in={game.viewport.can_zoom_in()}
      can_zoom_out={game.viewport.can_zoom_out()}
      on.zoom={game.magnify(value)}
    />
  </div>
}

fn handle_key(event: KeyEvent) {
  if event.key == "Enter" { game.follow_another() }
  window = game.viewport.window.to_f64()
  if gestures.key(event, window.x, window.y) is some(motion) { game.move_view(motion) }
}
