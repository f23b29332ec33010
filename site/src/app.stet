// The page. It finds a GPU, and then moves the mailbox on and draws it at each frame.
import browser
import gpu
import graphics
import shading { vec2 }
import extra/gestures
import ./album_pages { AlbumPages }
import ./announcements
import ./controls
import ./draw/scene { Scene }
import ./nametag { Nametag }
import ./pace
import ./presses
import ./saving
import ./session
import ./viewpoint

with presses.Mouse = presses.RealMouse {}
with saving.Recovery = saving.BrowserRecovery {}

var screen: HTMLCanvasElement? = none
var has_gpu: Bool? = none

// A browser may take its GPU away, as after a long sleep, and then have none for a while.
task find_gpu {
  loop {
    @has_gpu = await gpu.start()
    if @has_gpu == true {
      await gpu.lost()
      @has_gpu = none
    }

    await sleep(2s)
  }
}

task play {
  run while @has_gpu == true and @screen is some(canvas)
  restart on session.mailbox_number

  var scene = Scene(session.mailbox)
  var last_frame = await Window.next_frame()
  loop {
    now = await Window.next_frame()

    // A hidden tab gets no frames, so the gap is limited.
    seconds = min(now - last_frame, 250.0) / 1000.0
    last_frame = now
    if album_pages.is_open { continue }
    graphics.resize_to_display(canvas)
    viewpoint.resize(vec2(F32(canvas.client_width), F32(canvas.client_height)))
    passed = pace.advance(seconds)
    scene.catch_up(session.mailbox, passed)
    scene.draw(
      canvas,
      session.mailbox,
      viewpoint.camera.shown(),
      viewpoint.watched,
      presses.tool == :keep,
    )
  }
}

fn press_key(event: KeyEvent) {
  if album_pages.is_open or @has_gpu == false { return }
  controls.press_key(event)
  canvas = @screen else return

  // gestures.key leaves a key to whatever has the focus, but no button here has a use for these.
  key = KeyEvent { ..event, target_is_self: true }
  motion = gestures.key(key, F64(canvas.client_width), F64(canvas.client_height)) else return
  viewpoint.follow(motion)
}

view Page() {
  <main class="light" on.mount={presses.watch_for_unheard_ends()} on.keydown={press_key(event)}>
    <canvas
      class="mailbox tool-{presses.tool.name}"
      role="img"
      aria-label="Snails grazing on a heap of letters in an open mailbox."
      on.mount={@screen = element}
      on.pointerdown={presses.start(event)}
      on.pointermove={presses.move(event)}
      on.pointerup={presses.lift(event)}
      on.pointercancel={presses.cancel(event)}
      on.wheel.prevent={viewpoint.follow(gestures.wheel(event, always_zooms: true))}
      on.contextmenu={event.prevent_default()}
    ></canvas>
    if @has_gpu == false {
      <p class="no-gpu" role="alert">"This page needs a browser that has WebGPU."</p>
    } else {
      <header class="bar"><h1>"Snails in the Mailbox"</h1><Tally/><saving.Warning/></header>
      <footer class="bar">
        <p>
          match presses.tool {
            :shift => "Tap for a raindrop. Drag a letter to shift it."
            :sprinkle => "Drag to lay a wet path. Flick to throw drops."
            :keep => "Tap a half-eaten letter, edged in gold, to keep it."
          }
        </p>
        <controls.Toolbar/>
      </footer>
      if viewpoint.watched is some(number) {
        <Nametag number={number} snail={session.mailbox.snails[number]}/>
      }
    }
    // These outlast a spell with no GPU, so that the album keeps its page.
    if album_pages.is_open { <AlbumPages has_gpu={@has_gpu == true}/> }
    <announcements.NewStamps key={session.mailbox_number}/>
    <controls.Popups/>
  </main>
}

view Tally() {
  live awake = session.mailbox.snails.size - session.sealed_count
  live stamps = session.stamp_count.with_noun("stamp", "stamps")

  <p class="tally">"{@awake} awake · {session.sealed_count} sealed · {@stamps} uncovered"</p>
}
