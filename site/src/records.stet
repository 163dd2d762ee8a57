// The player's records, latest hats and best dance, which this browser keeps between visits.
import crc
import json { Json }
import storage
import ./game
import ./rules/contest { Contest }

pub data Best { hats: Int = 0, streak: Int = 0 }
Best is Json

// A lost record isn't worth breaking into a dance with a notice.
live saved = storage.slot("best", Best {}, shows_notice: false)

// The browser may have lost this record, and kept the dances.
pub live best = Best { ..@saved.value, hats: max(@saved.value.hats, game.most_hats) }

live reached = Best { hats: game.most_hats, streak: game.dance.tally.longest_streak }

// This saves as the dance goes on, since it may never be finished.
task keep_best {
  run while game.mode != :watching
  restart on @reached

  Best { hats, streak } = @reached
  if hats > @saved.value.hats or streak > @saved.value.streak {
    @saved.change(it => it = Best { hats: max(it.hats, hats), streak: max(it.streak, streak) })
  }
}

live kept_strip =
  storage.slot("strip", Contest(), from_text: unsealed, to_text: sealed, shows_notice: false)

// A changed digit could still read as a leap, with another picture, so the text has a checksum.
fn sealed(hats: Contest) -> Text {
  text = json.encode(hats)
  "{crc.crc32(0, text)} {text}"
}

fn unsealed(kept: Str) -> Contest? {
  (sum, some(text)) = kept.cut(' ') else return none
  if sum != "{crc.crc32(0, text)}" { return none }
  json.try_decode<Contest>(text)
}

// Only a win saves, so a tab that's left open never replaces the hats that another won later.
task keep_strip {
  restart on game.hats_won

  if game.hats_won > 0 { @kept_strip.set(game.dance.contest) }
}

task recall_strip {
  restart on @kept_strip.value

  game.recall_last_dance(@kept_strip.value)
}

live kept_best =
  storage.slot("best_dance", Contest(), from_text: unsealed, to_text: sealed, shows_notice: false)

// Another tab may have kept a better one that this hasn't heard of, so `change` compares again.
task keep_best_dance {
  restart on game.best_dance, game.hats_won

  hats = game.best_dance
  if hats.beats(@kept_best.value) {
    @kept_best.change(it => if hats.beats(it) { it = copy hats })
  }
}

// The last dance stands in for a best that's missing or damaged. It goes second, to lose a tie.
task recall_best_dance {
  restart on @kept_best.value, @kept_strip.value

  game.recall_best_dance(@kept_best.value)
  game.recall_best_dance(@kept_strip.value)
}

// A frozen tab misses what others save, and could take a tie with it for a new best.
task check_best_dance {
  run while game.can_pause

  @kept_best.read_again()
}
