// What's laid over the stage before a dance, in a pause and at the end.
import browser
import ./art/medal
import ./figures { Figures }
import ./game
import ./input { SideButton }
import ./kept
import ./rules/contest { in_meters, rounds }
import ./rules/marks { medal_for, next_medal }
import ./strip

// Its words scroll if they don't fit, and only then does it get presses of its own.
view Panel(children: view(), ...section) {
  var scrolls = false
  live press = input.panel_press()

  fn watch_size(panel: HTMLElement) {
    ResizeObserver(_ => @scrolls = panel.scroll_height > panel.client_height).observe(panel)
  }

  <section
    ...
    class="panel"
    role="presentation"
    class.scrolls={@scrolls}
    on.mount={watch_size(element)}
    on.pointerdown={@press.begin(event)}
    on.click={@press.end(event)}
  >
    children()
  </section>
}

pub view Title() {
  <Panel class="title">
    <p class="kicker">"A Norwegian halling"</p>
    <h1>"Kick Down the Hat"</h1>
    <ol>
      <li><b>"Tap"</b> " on the beat to hop, and build momentum."</li>
      <li><b>"Hold"</b> " to crouch, and let go to leap."</li>
      <li><b>"Hold again"</b> " to tuck. Let go to kick, and land on your feet."</li>
    </ol>
    <div class="choices">
      <SideButton class="call" on.use={game.start(value)}>"Start dancing"</SideButton>
      <FiguresButton/>
      <StripButtons/>
      <p class="hint">"One button: " <kbd>"Space"</kbd> ", a click or a touch."</p>
    </div>
    <YourBest/>
  </Panel>
  <p class="kicker teacher">"Watch how it's done"</p>
}

pub view Paused() {
  <Panel class="paused">
    <h2>"The fiddler waits"</h2>
    <div class="choices">
      <SideButton class="call" on.use={game.toggle_pause(value)}>"Dance on"</SideButton>
      <SideButton class="quiet" on.use={game.start(value)}>"Start over"</SideButton>
      <FiguresButton/>
      <StripButtons/>
    </div>
  </Panel>
}

pub view Result() {
  live trophies = game.dance.contest.trophies

  <Panel class="result">
    <h2>
      if game.dance.contest.is_won() { "Champion of the valley!" } else { "The tune is over" }
    </h2>
    <Award score={game.dance.contest.score()} is_new_best={game.is_new_best}/>
    <dl>
      <div><dt>"Hats"</dt><dd>"{@trophies.size} of {rounds}"</dd></div>
      if @trophies.last() is some(highest) {
        <div><dt>"Highest"</dt><dd>{in_meters(highest.attempt.hat_height)}</dd></div>
      }
      <div><dt>"Longest streak"</dt><dd>"{game.dance.tally.longest_streak}"</dd></div>
    </dl>
    <YourBest/>
    <div class="choices">
      <SideButton class="call" disabled={not game.can_start} on.use={game.start(value)}>
        "Dance again"
      </SideButton>
      <StripButtons/>
    </div>
  </Panel>
}

view Award(score: Int, is_new_best: Bool) {
  <div class="award">
    if medal_for(score) is some(won) {
      <canvas
        key={won}
        aria-hidden="true"
        width={medal.size}
        height={medal.size}
        on.mount={if element.get_context("2d") is some(pen) { medal.paint(pen, won) }}
      ></canvas>
    }
    <div>
      <p class="total">
        "{score} marks" if is_new_best { " " <mark>"New best!"</mark> }
      </p>
      if medal_for(score) is some(won) { <p class="medal">"{won.title} medal"</p> }
      if next_medal(score) is some((next, more)) {
        <p class="hint">"{more} more for {next.name}"</p>
      }
    </div>
  </div>
}

view FiguresButton() {
  <SideButton class="quiet" on.use={figures.open()}>"Figures"</SideButton>
  if game.are_figures_open { <Figures/> }
}

view StripButtons() {
  if game.offers_best {
    <SideButton
      class="quiet"
      aria-pressed={game.in_strip == :best_dance}
      on.use={game.toggle_best()}
    >
      "Best dance"
    </SideButton>
  }
  if game.can_save_strip {
    <SideButton class="quiet" on.use={strip.save_picture()}>"Save the strip"</SideButton>
  }
}

view YourBest() {
  live record = kept.record
  live score = game.best_dance.score()

  if @record.hats > 0 or @record.streak > 0 {
    <p class="hint your-best">
      "Your best: "
      if @score > 0 {
        "{@score} marks"
        if medal_for(@score) is some(won) { " ({won.name})" }
        if @record.streak > 0 { ", " } else { " and " }
      }
      {@record.hats.with_noun("hat", "hats")}
      if @record.streak > 0 { ", and a streak of {@record.streak}" }
      "."
    </p>
  }
}
