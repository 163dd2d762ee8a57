// How the player is heard. The views hand their events to this file, which presses the game's one
// button, and also wakes the sound, moves the focus and scrolls the page.
//
// A browser lets sound start only from a key, a click or the end of a touch, so each of those wakes
// it. The focus is kept on the stage, since Space would press any button that had it.
import browser
import ./game
import ./rules/session { Holder }
import ./sound

// The keys are heard by the whole page.
pub fn key_down(event: KeyEvent) {
  if event.ctrl or event.meta or event.alt { return }
  match event.key {
    " " => if not event.repeat { game.press(:key, event.time_stamp) }
    "Escape" => if not event.repeat { game.toggle_pause(event.time_stamp) }
    else => return
  }

  event.prevent_default()
  sound.wake()
}

pub fn key_up(event: KeyEvent) {
  if event.key == " " { game.release(:key, event.time_stamp) }
}

// This is for the button that has the focus after a showing. The key that ended the showing may
// still be down, and mustn't start another or close the list.
pub fn ignore_held_key(event: KeyEvent) {
  if event.repeat and event.key is " " | "Escape" { event.prevent_default() }
}

// The stage is the button for a mouse or a finger.
pub fn pointer_down(event: PointerEvent) {
  take_pointer(browser.event_of(event.handle) else panic("the browser sent it"), event.id)
  if event.button == 0 { game.press(:pointer(event.id), event.time_stamp) }
}

pub fn pointer_up(event: PointerEvent) {
  game.release(:pointer(event.id), event.time_stamp)
  sound.wake()
}

pub fn pointer_cancel(event: PointerEvent) { game.cancel(:pointer(event.id)) }

// The stage's special cases use the browser's own events, which say which mouse buttons are down.
// The plain ones above use Stet's, since only those have time stamps on a page test's clock.
pub fn listen_to(stage: HTMLCanvasElement) {
  // While another mouse button is down, the left one's press and release are reported as moves.
  stage.on_pointermove(event => {
    if event.pointer_type != "mouse" or event.button != 0 { return }
    holder = Holder.pointer(event.pointer_id)
    if (event.buttons & 1) == 0 { return game.release(holder, event.time_stamp) }
    take_pointer(event, event.pointer_id)
    game.press(holder, event.time_stamp)
  })

  // The browser would send a tap's click, and the focus, to whatever is under the finger by then.
  stage.on_touchend(event => {
    event.prevent_default()
    stage.focus(prevent_scroll: true)
  })

  // A menu would take the mouse, and the left button would never be heard to come up.
  stage.on_contextmenu(event => event.prevent_default())
}

// Whichever button has gone down, the stage takes the pointer, to hear a release that's outside it.
fn take_pointer(press: Event, id: Int) {
  stage = document.get_element_by_id("stage") else panic("the stage is drawn")
  stage.set_pointer_capture(id)

  // A press that ends a showing mustn't take the focus from the list that comes back.
  if game.are_figures_open { press.prevent_default() }
}

// A press on a panel goes through to the stage, unless its words have to be scrolled. Then a finger
// may be about to swipe, so the press is passed on only once it has turned out to be a click.
pub helper panel_press() {
  var began_at: F64? = none

  pub fn begin(event: PointerEvent) {
    @began_at = if event.target_is_self { event.time_stamp } else { none }
  }

  pub fn end(event: PointerEvent) {
    if not event.target_is_self { return }
    time = @began_at else return
    return_to_stage()
    sound.wake()
    game.press(:pointer(event.id), time)
    game.release(:pointer(event.id), event.time_stamp)
  }
}

// Any button but the one that dances. Space on it presses only it, and using it returns to the
// stage. It sends the time at which it was used.
pub view SideButton(on.use: F64, children: view(), ...button) {
  <button
    ...
    on.keydown.space={event.stop_propagation()}
    on.click={
      return_to_stage()
      sound.wake()
      on.use(event.time_stamp)
    }
  >
    children()
  </button>
}

// In a low window the page scrolls, and this function and the two tasks below are all that move it.
// Giving the stage the focus also scrolls to it, which is what brings a showing into view.
pub fn return_to_stage() { Window.focus("stage") }

// This runs as any dance starts and as any pause ends, even by a key, which doesn't move the focus.
task scroll_to_dance {
  run while game.can_pause

  Window.scroll_into_view("stage")
}

// The strip may be below the screen, where "Best dance" would seem to do nothing.
task scroll_to_best_dance_and_back {
  restart on game.in_strip == :best_dance

  Window.scroll_into_view(if game.in_strip == :best_dance { "shelf" } else { "stage" })
}

// A release that's made in another window is never heard, so leaving this one pauses.
task pause_when_left {
  loop {
    await Window.wait_for(["blur"])
    game.pause()
  }
}

task pause_when_hidden {
  loop {
    await Window.wait_for(["visibilitychange"])
    if not Window.is_visible() { game.pause() }
  }
}
