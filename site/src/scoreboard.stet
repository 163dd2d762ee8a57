// The words and numbers that are laid over the stage.
import ./game
import ./rules/coach
import ./rules/contest { in_meters, rounds, tries }
import ./rules/marks { Figure }
import ./rules/tally { most_momentum }

pub view Scoreboard() {
  live round = game.dance.contest.round()
  live height = game.dance.contest.hat_height()
  live misses = game.dance.contest.misses
  live tally = game.dance.tally

  <dl class="scoreboard">
    <div class="hat">
      <dt>"Hat {@round + 1} of {rounds}"</dt>
      <dd>{in_meters(@height)}</dd>
      <dd class="note">
        if @round == 0 {
          "Free tries"
        } else {
          "{(tries - @misses).with_noun("try", "tries")} left"
        }
      </dd>
    </div>
    <div class="score">
      <dt>"Score"</dt>
      <dd>"{game.dance.contest.score()}"</dd>
    </div>
    <div class="streak">
      <dt>"Streak"</dt>
      <dd>"{@tally.streak}"</dd>
      <dd class="note">"Momentum {@tally.momentum} of {most_momentum}"</dd>
    </div>
  </dl>
}

// This takes the scoreboard's place while the teacher shows a figure.
pub view ShowingLabel(figure: Figure, hat_height: Int) {
  <header class="showing">
    <h1>"Watch the {figure.title}"</h1>
    <p>{in_meters(hat_height)}</p>
  </header>
}

pub view Coach() {
  live is_showing = game.showing is not none
  live advice = if @is_showing {
    coach.follow_teacher(game.on_stage)
  } else {
    coach.advise(game.on_stage, game.dial_green)
  }

  live verdict = game.on_stage.last_leap.map(
    attempt => coach.verdict(attempt, game.on_stage.lesson, game.on_stage.contest.trophies)
  )

  <p class="coach {@advice.tone.name}">
    <strong>{@advice.call}</strong>
    <span>{@advice.detail}</span>
  </p>

  // The coach talks too fast for a screen reader, which hears only how each leap ended.
  <p class="sr-only" role="status">
    if (game.mode != :watching or @is_showing) and @verdict is some(verdict) {
      "{verdict.call} {verdict.detail}"
    }
  </p>
}
