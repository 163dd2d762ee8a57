// The canvas, which is fitted to the window and painted on every frame.
import browser
import ./art/camera { Screen }
import ./art/scene
import ./game
import ./input

// The stage fills the window, but for the strip below it. In a low window, the strip is
// scrolled to, which a finger on the stage can do only once the dance is over.
const strip_height = 136
const least_height = 420

var screen = measure()

fn measure() -> Screen {
  (width, height) = Window.size()
  Screen {
    width: F64(width),
    height: F64(max(height - strip_height, height.clamp(280, least_height))),
    pixel_ratio: min(window.device_pixel_ratio, 2.0),
  }
}

task follow_window {
  loop {
    await Window.wait_for(["resize"])
    @screen = measure()
  }
}

fn animate(canvas: HTMLCanvasElement) {
  pen = canvas.get_context("2d") else return
  loop {
    game.catch_up(await Window.next_frame())
    scene.paint(pen, @screen, game.on_stage, game.dial_green)
  }
}

pub view Stage() {
  <canvas
    id="stage"
    tabindex="-1"
    role="img"
    aria-label="The dance floor"
    width={(@screen.width * @screen.pixel_ratio).to_int_clamped()}
    height={(@screen.height * @screen.pixel_ratio).to_int_clamped()}
    style.height="{@screen.height}px"
    on.mount={
      input.listen_to(element)
      await animate(element)
    }
    on.pointerdown={input.pointer_down(event)}
    on.pointerup={input.pointer_up(event)}
    on.pointercancel={input.pointer_cancel(event)}
  ></canvas>
}
