// What this browser keeps between visits: the record, the last dance and the best dance. Each has a
// slot, whose key can't change without losing what players have. None shows a notice if it's lost,
// which isn't worth breaking into a dance for.
import crc
import json { Json }
import storage
import ./game
import ./rules/contest { Contest }

// The most hats and the longest streak, which may be from different dances.
pub data Record { hats: Int = 0, streak: Int = 0 }
Record is Json

live record_slot = storage.slot("best", Record {}, shows_notice: false)

// The browser may have lost the record, and kept the dances.
pub live record = Record {
  ..@record_slot.value,
  hats: max(@record_slot.value.hats, game.most_hats),
}

live reached = Record { hats: game.most_hats, streak: game.dance.tally.longest_streak }

// This saves as the dance goes on, since it may never be finished.
task keep_record {
  run while game.mode != :watching
  restart on @reached

  Record { hats, streak } = @reached
  if hats > @record_slot.value.hats or streak > @record_slot.value.streak {
    @record_slot.change(it => it = Record {
      hats: max(it.hats, hats),
      streak: max(it.streak, streak),
    })
  }
}

live last_dance_slot =
  storage.slot("strip", Contest(), from_text: unsealed, to_text: sealed, shows_notice: false)

// Only a win saves, so a tab that's left open never replaces the hats that another won later.
task keep_last_dance {
  restart on game.hats_won

  if game.hats_won > 0 { @last_dance_slot.set(game.dance.contest) }
}

task recall_last_dance {
  restart on @last_dance_slot.value

  game.recall_last_dance(@last_dance_slot.value)
}

live best_dance_slot =
  storage.slot("best_dance", Contest(), from_text: unsealed, to_text: sealed, shows_notice: false)

// Another tab may have kept a better one that this hasn't heard of, so `change` compares again.
task keep_best_dance {
  restart on game.best_dance, game.hats_won

  best_dance = game.best_dance
  if best_dance.beats(@best_dance_slot.value) {
    @best_dance_slot.change(it => if best_dance.beats(it) { it = copy best_dance })
  }
}

// The last dance stands in for a best that's missing or damaged. It goes second, to lose a tie.
task recall_best_dance {
  restart on @best_dance_slot.value, @last_dance_slot.value

  game.recall_best_dance(@best_dance_slot.value)
  game.recall_best_dance(@last_dance_slot.value)
}

// A frozen tab misses what others save, and could take a tie with it for a new best.
task check_best_dance {
  run while game.can_pause

  @best_dance_slot.read_again()
}

// A changed digit could still read as a leap, with another picture, so the text has a checksum.
fn sealed(contest: Contest) -> Text {
  text = json.encode(contest)
  "{crc.crc32(0, text)} {text}"
}

fn unsealed(stored: Str) -> Contest? {
  (sum, some(text)) = stored.cut(' ') else return none
  if sum != "{crc.crc32(0, text)}" { return none }
  json.try_decode<Contest>(text)
}
