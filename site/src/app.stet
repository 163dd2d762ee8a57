// Kick Down the Hat: a Norwegian halling, danced with one button.
import ./game
import ./scoreboard { Coach, Scoreboard }
import ./stage { Stage }

fn key_down(event: KeyEvent) {
  if event.key != " " { return }
  event.prevent_default()
  if not event.repeat { game.press(:key, event.time_stamp) }
}

view Page() {
  <main
    on.keydown={key_down(event)}
    on.keyup={if event.key == " " { game.release(:key, event.time_stamp) }}
  >
    <div class="stage">
      <Stage/>
      if game.mode != :watching { <Scoreboard/> }
      <Coach/>
    </div>
  </main>
}
