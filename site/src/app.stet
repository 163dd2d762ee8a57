// Kick Down the Hat: a Norwegian halling, danced with one button.
import icons { Icon }
import ./cards { Paused, Result, SideButton, Title }
import ./game
import ./scoreboard { Coach, Scoreboard, ShowingLabel }
import ./sound
import ./stage { Stage }
import ./strip { Strip }

fn key_down(event: KeyEvent) {
  if event.ctrl or event.meta or event.alt { return }
  match event.key {
    " " => if not event.repeat { game.press(:key, event.time_stamp) }
    "Escape" => if not event.repeat { game.toggle_pause(event.time_stamp) }
    else => return
  }

  event.prevent_default()
  sound.wake()
}

view Page() {
  <main
    on.keydown={key_down(event)}
    on.keyup={if event.key == " " { game.release(:key, event.time_stamp) }}
  >
    <div class="stage">
      <Stage/>
      if game.showing is some(showing) {
        <ShowingLabel figure={showing.figure} hat_height={showing.hat_height()}/>
      } else if game.mode == :watching {
        <Title/>
      } else {
        <h1 class="sr-only">"Kick Down the Hat"</h1>
        if not game.is_over { <Scoreboard/> }
      }
      if game.is_over { <Result/> } else { <Coach/> }
      if game.mode == :paused and game.showing is none { <Paused/> }
      <Tools/>
    </div>
    <Strip/>
  </main>
}

view Tools() {
  <div class="tools">
    if game.can_pause {
      <SideButton aria-label="Pause" on.use={game.pause()}><Icon name={icons.pause}/></SideButton>
    }
    <SideButton aria-label="Sound" aria-pressed={sound.is_on} on.use={sound.toggle()}>
      <Icon name={if sound.is_on { icons.volume_2 } else { icons.volume_x }}/>
    </SideButton>
  </div>
}
