// The strip below the stage, which has a picture of each leap that won a hat.
import browser
import ./art/keepsake
import ./game
import ./rules/contest { Trophy, hat_height_in, in_meters, rounds }

pub view Strip() {
  live is_present = game.in_strip == :present_dance
  live is_best = game.in_strip == :best_dance
  live label = match game.in_strip {
    :present_dance => "Hats won"
    :last_dance => "Hats won in the last dance"
    :best_dance => "Hats won in the best dance"
  }

  <div
    id="shelf"
    class="shelf"
    class.last-dance={game.in_strip == :last_dance}
    class.best-dance={@is_best}
  >
    if @is_best { <h2>"Best dance: {game.strip.score()} marks"</h2> }
    if game.in_strip == :last_dance { <h2>"Last dance"</h2> }
    <ol class="strip" aria-label={@label}>
      for round in 0..rounds {
        if game.strip.trophies.get(round) is some(trophy) {
          // A picture is painted once, so another leap in the same place needs a new one.
          <Keepsake key={trophy} trophy={trophy}/>
        } else {
          <li class="waiting" class.next={round == game.strip.trophies.size and @is_present}>
            <div class="frame"></div>
            <p>{in_meters(hat_height_in(round))}</p>
          </li>
        }
      }
    </ol>
  </div>
}

view Keepsake(trophy: Trophy) {
  height = in_meters(trophy.attempt.hat_height)

  <li class="won">
    <canvas
      class="frame"
      role="img"
      aria-label="The kick at {height}"
      width={keepsake.width}
      height={keepsake.height}
      on.mount={if element.get_context("2d") is some(pen) { keepsake.paint(pen, trophy) }}
    ></canvas>
    <p>
      "{height} "
      <small class.on-beat={trophy.timing == :on_beat}>{trophy.remark()}</small>
      <span class="marks">
        <span class="figure">" {trophy.figure().title},"</span>
        " {trophy.marks()}"
        <span class="unit">" marks"</span>
      </span>
    </p>
  </li>
}

// Downloads the pictures as one, with a caption under each.
pub action save_picture() {
  skip if running

  contest = game.strip
  sheet = document.create_element("canvas")
  sheet.width = keepsake.sheet_width(contest.trophies.size)
  sheet.height = keepsake.sheet_height
  keepsake.paint_sheet(sheet.get_context("2d") else return, contest)
  picture = await sheet.blob("image/png") else return
  Files.download(File([picture], "kick-down-the-hat.png"))
}
