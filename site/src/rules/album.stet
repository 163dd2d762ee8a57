// The player's dances that outlast a new start: the last and the best. Each is a Contest, as it was
// at its latest win. The session says when a hat is won, and kept.stet what the browser has kept.
import ./contest { Contest }

pub type Album {
  // The player's latest dance that won a hat. From its first hat on, that's the present dance.
  pub readonly last_dance: Contest = Contest(),
  // The player's highest-scoring dance, and whether that's the present one.
  pub readonly best_dance: Contest = Contest(),
  pub readonly is_new_best: Bool = false,
  // Whether "Best dance" is pressed, which puts that dance in the strip.
  pub readonly is_best_chosen: Bool = false,
}
  claim if @is_new_best { @best_dance.score() > 0 }
  claim if @is_best_chosen { @best_dance.trophies.size > 0 }

pub fn Album.new() -> Album { Album {} }

// The same dances, as a new one starts.
pub fn Album.for_new_dance(take self) -> Album {
  Album { ..self, is_new_best: false, is_best_chosen: false }
}

// Takes the present dance, which has just won a hat.
pub fn Album.add_win(edit self, contest: Contest) {
  @last_dance = contest
  if not contest.beats(@best_dance) { return }
  @best_dance = contest
  @is_new_best = true
}

// These two take a dance that the browser has kept, from an earlier visit or from another tab.
pub fn Album.with_last_dance(take self, kept: Contest) -> Album {
  claim identical(result, Album { ..self, last_dance: result.last_dance })
  claim identical(result.last_dance, if kept.trophies.is_empty() { @last_dance } else { kept })

  if kept.trophies.is_empty() { self } else { Album { ..self, last_dance: kept } }
}

pub fn Album.with_best_dance(take self, kept: Contest) -> Album {
  claim if kept.score() > @best_dance.score() {
    identical(result, Album { ..self, best_dance: kept, is_new_best: false })
  } else {
    identical(result, self)
  }

  if kept.beats(@best_dance) {
    Album { ..self, best_dance: kept, is_new_best: false }
  } else {
    self
  }
}

pub fn Album.with_best_chosen(take self, is_best_chosen: Bool) -> Album {
  proved require not is_best_chosen or @best_dance.trophies.size > 0
  claim identical(result, Album { ..self, is_best_chosen })

  Album { ..self, is_best_chosen }
}

// The best dance may have fewer hats than the last.
pub fn Album.most_hats(self) -> Int { max(@best_dance.trophies.size, @last_dance.trophies.size) }

// Whose pictures are in the strip. On the title, the present dance is the teacher's.
pub type InStrip = present_dance | last_dance | best_dance

// Here and below, `hats_won` is how many the player has won in the present dance.
pub fn Album.in_strip(self, hats_won: Int) -> InStrip {
  if @is_best_chosen { return :best_dance }
  if hats_won == 0 and not @last_dance.trophies.is_empty() { :last_dance } else { :present_dance }
}

// Whether there's a best dance, and the strip would have some other without "Best dance".
pub fn Album.offers_best(self, hats_won: Int) -> Bool {
  if @best_dance.trophies.is_empty() { return false }
  if @is_best_chosen { return true }
  if hats_won > 0 { not @is_new_best } else { @last_dance.trophies != @best_dance.trophies }
}
