// The player's best figures and latest hats, which this browser keeps between visits.
import crc
import json { Json }
import storage
import ./game
import ./rules/contest { Contest }

pub data Best { hats: Int = 0, streak: Int = 0 }
Best is Json

// A lost record isn't worth breaking into a dance with a notice.
live saved = storage.slot("best", Best {}, shows_notice: false)

pub live best = @saved.value

live this_dance = Best {
  hats: game.dance.contest.trophies.size,
  streak: game.dance.tally.longest_streak,
}

// This saves as the dance goes on, since it may never be finished.
task keep_best {
  run while game.mode != :watching
  restart on @this_dance

  Best { hats, streak } = @this_dance
  if hats > @best.hats or streak > @best.streak {
    @saved.change(it => it = Best { hats: max(it.hats, hats), streak: max(it.streak, streak) })
  }
}

live kept_strip =
  storage.slot("strip", Contest(), from_text: unsealed, to_text: sealed, shows_notice: false)

// A changed digit could still read as a leap, with another picture, so the text has a checksum.
fn sealed(hats: Contest) -> Text {
  text = json.encode(hats)
  "{crc.crc32(0, text)} {text}"
}

fn unsealed(kept: Str) -> Contest? {
  (sum, some(text)) = kept.cut(' ') else return none
  if sum != "{crc.crc32(0, text)}" { return none }
  json.try_decode<Contest>(text)
}

// Only a win saves, so a tab that's left open never replaces the hats that another won later.
task keep_strip {
  restart on game.hats_won

  if game.hats_won > 0 { @kept_strip.set(game.dance.contest) }
}

task recall_strip {
  restart on @kept_strip.value

  game.recall(@kept_strip.value)
}
