// The page: it finds a GPU, and then moves the world on and draws it at every frame.
import browser
import gpu
import graphics
import extra/gestures
import extra/zoomable/buttons
import widgets/dialog { ConfirmDialog }
import widgets/tooltips { Tooltips }
import ./draw/scene { Scene }
import ./land/trails
import ./land/valley { Valley }
import ./page/borders_panel { BordersPanel }
import ./page/camera
import ./page/customs_panel { CustomsPanel }
import ./page/game
import ./page/markers { BridgeButton, GateButton, Signpost }
import ./page/news_list { NewsList }
import ./page/notebook_card { NotebookCard }
import ./page/taps { Ground }
import ./page/title_panel { TitlePanel }

// A hidden tab gets no frames, so a longer gap than this isn't made up for.
const longest_frame = 250

var screen: HTMLCanvasElement? = none
var has_gpu: Bool? = none

// A browser may take its GPU away, as after a long sleep, and then have none for a while.
task find_gpu {
  loop {
    @has_gpu = await gpu.start()
    if @has_gpu == true {
      await gpu.lost()
      @has_gpu = none
    }

    await sleep(2s)
  }
}

task play {
  run while @has_gpu == true and @screen is some(canvas)

  scene = Scene()
  var last_frame = (await Window.next_frame()).round()
  loop {
    now = (await Window.next_frame()).round()
    milliseconds = (now - last_frame).to_int_clamped(0, longest_frame)
    game.pass_time(milliseconds)
    camera.pass_time(milliseconds)
    last_frame = now
    graphics.resize_to_display(canvas)
    scene.draw(
      canvas,
      game.world,
      game.borders,
      camera.viewport.camera(),
      camera.followed?.hiker.id,
    )
  }
}

view Page() {
  <main class="light" on.mount={taps.stop_stray_clicks()}>
    if @has_gpu == false {
      <p class="alert no-gpu">"This page needs a browser that has WebGPU."</p>
    } else {
      <Mountains/>
      <TitlePanel/>
      <CustomsPanel record={game.history}/>
      <BordersPanel/>
      if camera.followed is some(pose) {
        <NotebookCard hiker={pose.hiker} on.close={camera.stop_following()}/>
      }
    }
    <NewsList is_covered={title_panel.ask_to_start_over.running}/>
    <ConfirmDialog/>
    <Tooltips/>
  </main>
}

view Mountains() {
  <div class="map" on.wheel.prevent={camera.move_view(gestures.wheel(event, always_zooms: true))}>
    <Ground>
      <canvas
        role="img"
        aria-label="Seven mountain valleys above the clouds, where hikers meet on narrow walkways."
        on.mount={@screen = element}
        tabindex="0"
        aria-describedby="keys"
        on.keydown={handle_key(event)}
      ></canvas>
      for valley in Valley.all { <Signpost valley={valley}/> }
      for index in 0..trails.crossings.size { <BridgeButton index={index}/> }
      for index in 0..trails.crossings.size { <GateButton index={index}/> }
    </Ground>
    <buttons.Buttons
      can_zoom_in={camera.viewport.can_zoom_in()}
      can_zoom_out={camera.viewport.can_zoom_out()}
      on.zoom={camera.magnify(value)}
    />
  </div>
}

fn handle_key(event: KeyEvent) {
  if event.key == "Enter" { camera.follow_another() }
  window = camera.viewport.window.to_f64()
  if gestures.key(event, window.x, window.y) is some(motion) { camera.move_view(motion) }
}
