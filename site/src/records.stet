// The player's best figures, which this browser keeps between visits.
import json { Json }
import storage
import ./game

pub data Best { hats: Int = 0, streak: Int = 0 }
Best is Json

// A lost record isn't worth breaking into a dance with a notice.
live saved = storage.slot("best", Best {}, shows_notice: false)

pub live best = @saved.value

live this_dance = Best {
  hats: game.dance.contest.trophies.size,
  streak: game.dance.tally.longest_streak,
}

// This saves as the dance goes on, since it may never be finished.
task keep_best {
  run while game.mode != :watching
  restart on @this_dance

  Best { hats, streak } = @this_dance
  if hats > @best.hats or streak > @best.streak {
    @saved.change(it => it = Best { hats: max(it.hats, hats), streak: max(it.streak, streak) })
  }
}
