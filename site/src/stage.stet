// The canvas, which is also the button for a mouse or a finger.
import browser
import ./art/camera { Screen }
import ./art/scene
import ./figures
import ./game
import ./rules/session { Holder }
import ./sound

// The stage fills the window, but for the strip below it. In a low window, the strip is
// scrolled to, which a finger on the stage can do only once the dance is over.
const strip_height = 136
const least_height = 420

var screen = measure()

fn measure() -> Screen {
  (width, height) = Window.size()
  Screen {
    width: F64(width),
    height: F64(max(height - strip_height, height.clamp(280, least_height))),
    pixel_ratio: min(window.device_pixel_ratio, 2.0),
  }
}

task follow_window {
  loop {
    await Window.wait_for(["resize"])
    @screen = measure()
  }
}

// This runs as any dance starts and as any pause ends, whatever brought that about.
task come_into_view {
  run while game.can_pause

  Window.scroll_into_view("stage")
}

fn animate(canvas: HTMLCanvasElement) {
  pen = canvas.get_context("2d") else return
  loop {
    game.catch_up(await Window.next_frame())
    scene.paint(pen, @screen, game.on_stage, game.dial_green)
  }
}

fn canvas() -> Element {
  document.get_element_by_id("stage") else panic("the stage is drawn")
}

// While another mouse button is down, the left one's press and release are reported as moves.
fn follow_left_button(stage: HTMLCanvasElement) {
  stage.on_pointermove(event => {
    if event.pointer_type != "mouse" or event.button != 0 { return }
    holder = Holder.pointer(event.pointer_id)
    if (event.buttons & 1) == 0 { return game.release(holder, event.time_stamp) }
    if figures.is_open { event.prevent_default() }

    // The other button may have gone down off the stage, which then wouldn't have the pointer.
    stage.set_pointer_capture(event.pointer_id)
    game.press(holder, event.time_stamp)
  })
}

pub view Stage() {
  <canvas
    id="stage"
    tabindex="-1"
    role="img"
    aria-label="The dance floor"
    width={(@screen.width * @screen.pixel_ratio).to_int_clamped()}
    height={(@screen.height * @screen.pixel_ratio).to_int_clamped()}
    style.height="{@screen.height}px"
    on.mount={
      follow_left_button(element)
      await animate(element)
    }
    // A press that ends a showing mustn't take the focus from the list that comes back.
    on.pointerdown={
      if figures.is_open { event.prevent_default() }
      if event.button == 0 { game.press(:pointer(event.id), event.time_stamp) }
    }
    // The browser would send a tap's click, and the focus, to whatever is under the finger by then.
    on.touchend.prevent={canvas().focus(prevent_scroll: true)}
    // With a handler for moves, the canvas hears a release that's outside it.
    on.pointermove={}
    on.pointerup={
      game.release(:pointer(event.id), event.time_stamp)
      sound.wake()
    }
    on.pointercancel={game.cancel(:pointer(event.id))}
    on.contextmenu={event.prevent_default()}
  ></canvas>
}
