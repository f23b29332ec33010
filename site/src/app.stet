// The page. It finds a GPU, and then moves the mailbox on and draws it at each frame.
import browser
import gpu
import graphics
import shading { vec2 }
import extra/gestures
import ./draw/scene { Scene }
import ./session

var screen: HTMLCanvasElement? = none
var has_gpu: Bool? = none

// A browser may take its GPU away, as after a long sleep, and then have none for a while.
task find_gpu {
  loop {
    @has_gpu = await gpu.start()
    if @has_gpu == true {
      await gpu.lost()
      @has_gpu = none
    }

    await sleep(2s)
  }
}

task play {
  run while @has_gpu == true and @screen is some(canvas)

  var scene = Scene(session.mailbox)
  var last_frame = await Window.next_frame()
  loop {
    now = await Window.next_frame()

    // A hidden tab gets no frames, so the gap is limited.
    seconds = min(now - last_frame, 250.0) / 1000.0
    last_frame = now
    graphics.resize_to_display(canvas)
    session.advance(seconds, vec2(F32(canvas.client_width), F32(canvas.client_height)))
    scene.catch_up(session.mailbox, F32(seconds))
    scene.draw(canvas, session.mailbox, session.camera.shown())
  }
}

view Page() {
  <main>
    <canvas
      role="img"
      aria-label="Snails grazing on a heap of letters in an open mailbox."
      on.mount={@screen = element}
      on.pointerdown={session.press(event)}
      on.pointermove={session.move(event)}
      on.pointerup={session.lift(event)}
      on.pointercancel={session.cancel(event)}
      on.wheel.prevent={session.move_camera(gestures.wheel(event, always_zooms: true))}
      on.contextmenu={event.prevent_default()}
    ></canvas>
    if @has_gpu == false {
      <p role="alert">"This page needs a browser that has WebGPU."</p>
    }
  </main>
}
