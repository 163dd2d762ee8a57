// Kick Down the Hat: a Norwegian halling, danced with one button.
import icons { Icon }
import ./cards { Paused, Result, Title }
import ./game
import ./input { SideButton }
import ./scoreboard { Coach, Scoreboard, ShowingLabel }
import ./sound
import ./stage { Stage }
import ./strip { Strip }

view Page() {
  <main on.keydown={input.key_down(event)} on.keyup={input.key_up(event)}>
    <div class="stage">
      <Stage/>
      if game.showing is some(showing) {
        <ShowingLabel figure={showing.figure} hat_height={showing.hat_height()}/>
      } else if game.mode == :watching {
        <Title/>
      } else {
        <h1 class="sr-only">"Kick Down the Hat"</h1>
        if not game.is_over { <Scoreboard/> }
      }
      if game.is_over { <Result/> } else { <Coach/> }
      if game.mode == :paused and game.showing is none { <Paused/> }
      <Tools/>
    </div>
    <Strip/>
  </main>
}

view Tools() {
  <div class="tools">
    if game.can_pause {
      <SideButton aria-label="Pause" on.use={game.pause()}><Icon name={icons.pause}/></SideButton>
    }
    <SideButton aria-label="Sound" aria-pressed={sound.is_on} on.use={sound.toggle()}>
      <Icon name={if sound.is_on { icons.volume_2 } else { icons.volume_x }}/>
    </SideButton>
  </div>
}
