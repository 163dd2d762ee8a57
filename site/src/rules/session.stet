// A dance as it's played on the page: its clock, its pause, and who is holding the button. Every
// `now` is on the page's clock, and is the time stamp of a frame or of an event.
import ./album { Album, InStrip }
import ./contest { Contest }
import ./dance { Dance, after_ticks, flight_in, recovery_time }
import ./marks { Figure }
import ./showing { Showing, after_steps }
import ./teacher

// A longer gap than this between frames or events is a stall, and the dance waits it out.
const longest_gap = 1000

// The result is up for this long before a new dance can start, so that a stray tap can't wipe it.
const reading_time = 1500

pub type Mode = watching | playing | paused
pub type Holder = key | pointer(id: Int)

pub type Session {
  pub readonly mode: Mode = :watching,
  pub readonly dance: Dance = Dance(),
  // A figure that was asked for. It has the stage, and the dance waits behind it.
  pub readonly showing: Showing? = none,
  // The page's time when the clock of the dance that's on the stage read 0.
  pub readonly started_at: F64 = 0.0,
  pub readonly album: Album = Album(),
  // Only the key or the finger that pressed the button can let it go.
  holder: Holder? = none,
}
  claim if @holder is not none { @mode == :playing }
  // The button never sticks. If it's down with nobody holding it, that's the teacher, or a tuck
  // in a pause.
  claim if @dance.is_held and @holder is none {
    @mode == :watching or (@mode == :paused and @dance.phase is :leaping(_))
  }
  // No method, even one that's added later, wipes the player's strip while the dance is running, or
  // just as its result comes up. A call may first catch up by a second.
  claim every method {
    if old @mode == :playing and not is_result_read(old @dance, old @dance.time + 1000) {
      every round, trophy in old @dance.contest.trophies {
        identical(@dance.contest.trophies[round], trophy)
      }
    }
  }
  claim if @showing is some(showing) { @mode != :playing and not showing.is_over() }
  // From the start of a showing to its end, the title or the pause stays, and so does its dance.
  claim every method except [start] {
    if old @showing is not none or @showing is not none {
      @mode == old @mode and identical(@dance, old @dance)
    }
  }
  // Only time moves a showing on, so the player has no hand in it.
  claim every method except [show, catch_up, advance_showing] {
    @showing is none or identical(@showing, old @showing)
  }
  // The last dance stays until the player wins another hat, and is never the teacher's.
  claim every method except [recall_last_dance] {
    if @mode != :watching and @dance.contest.trophies.size > old @dance.contest.trophies.size {
      identical(@album.last_dance.trophies, @dance.contest.trophies)
    } else {
      identical(@album.last_dance.trophies, old @album.last_dance.trophies)
    }
  }
  // The best dance gives way only to a higher score, so a tie keeps the older one.
  claim every method {
    identical(@album.best_dance, old @album.best_dance)
      or @album.best_dance.score() > old @album.best_dance.score()
  }
  // Here that's the player's dance, as soon as it scores more, and never the teacher's.
  claim every method except [recall_best_dance] {
    if @mode != :watching and @dance.contest.score() > old @album.best_dance.score() {
      identical(@album.best_dance.trophies, @dance.contest.trophies) and @album.is_new_best
    } else {
      identical(@album.best_dance, old @album.best_dance)
        and @album.is_new_best
          == (old @album.is_new_best and not @dance.contest.trophies.is_empty())
    }
  }
  claim if @mode != :watching { @dance.contest.score() <= @album.best_dance.score() }
  claim if @album.is_new_best {
    @mode != :watching and identical(@album.best_dance.trophies, @dance.contest.trophies)
  }
  // While the player dances, the best dance is never in the strip.
  claim if @album.is_best_chosen { @mode != :playing or @dance.is_over() }

// Whether the result, which comes up 1.8 s after the last landing, has by then had 1.5 s to be
// read.
spec fn is_result_read(dance: Dance, time: Int) -> Bool {
  dance.contest.is_over() and dance.phase is :recovering(since, _) and time - since >= 1800 + 1500
}

pub fn Session.new() -> Session { Session {} }

pub fn Session.on_stage(self) -> read Dance {
  if @showing is some(showing) { showing.dance } else { @dance }
}

// The fiddler plays for the player and for a showing, but not behind the title or in a pause.
pub fn Session.has_music(self) -> Bool { @mode == :playing or @showing is not none }

pub fn Session.is_over(self) -> Bool { @mode != :watching and @dance.is_over() }
pub fn Session.can_pause(self) -> Bool { @mode == :playing and not @dance.contest.is_over() }

pub fn Session.can_start(self) -> Bool {
  @mode != :playing
    or (@dance.contest.is_over()
      and @dance.phase is :recovering(since, _)
      and @dance.time - since >= recovery_time + reading_time)
}

pub fn Session.start(edit self, now: F64) {
  // A running dance is left alone until its result has been read. Otherwise the new one has
  // nothing from the teacher's, or from the player's last.
  claim if old @mode == :playing and not is_result_read(old @dance, old @dance.time) {
    identical(self, old self)
  } else {
    @mode == :playing and identical(@dance, Dance())
  }

  if not @can_start() { return }
  self = Session { mode: :playing, started_at: now, album: @album.for_new_dance() }
}

// The figures can be asked for from the title and from a pause.
pub fn Session.show(edit self, figure: Figure, now: F64) {
  claim if old @mode == :playing {
    identical(self, old self)
  } else {
    identical(@showing, some(Showing(figure))) and @showing?.figure == figure
  }

  if @mode == :playing { return }
  @showing = Showing(figure)
  @set_clock(now)
}

fn Session.end_showing(edit self, now: F64) {
  @showing = none
  @set_clock(now)
}

// The dance that's on the stage goes on from `now`, however long it has waited.
fn Session.set_clock(edit self, now: F64) { @started_at = now - F64(@on_stage().time) }

// How many milliseconds the stage is behind. It's negative if `now` is older than the last frame.
fn Session.gap_to(self, now: F64) -> Int {
  (now - @started_at).round().to_int_clamped() - @on_stage().time
}

// Each press and release catches up first, so that its timing doesn't depend on the frame rate.
pub fn Session.catch_up(edit self, now: F64) {
  spec behind = (old self).gap_to(now)
  claim @mode == old @mode and @holder == old @holder

  // A pause, a stall and an old time stamp leave the player's dance as it was. Otherwise it goes on
  // by just the time that has passed, and the teacher has no hand in it.
  claim if @mode == :playing and 0 < behind <= 1000 {
    identical(after_ticks(old @dance, behind), some(@dance))
  } else if @mode != :watching {
    identical(@dance, old @dance)
  }

  // A showing goes on in the same way, until it's over. None starts by itself.
  claim if old @showing is some(before) {
    after_steps(before, if behind <= 1000 { behind } else { 0 }) is some(after)
      and identical(@showing, if after.is_over() { none } else { some(after) })
  } else {
    @showing is none
  }

  gap = @gap_to(now)
  if gap > longest_gap { return @set_clock(now) }
  if @showing is not none { return @advance_showing(gap, now) }
  match @mode {
    :watching => @advance_teacher(gap, now)
    :playing => @advance_player(gap)
    :paused => {}
  }
}

fn Session.advance_showing(edit self, gap: Int, now: F64) {
  var showing = @showing else return
  showing.advance(gap)
  if showing.is_over() { @end_showing(now) } else { @showing = showing }
}

// The teacher starts again once his dance is over.
fn Session.advance_teacher(edit self, gap: Int, now: F64) {
  proved require @mode == :watching and @showing is none

  if not @dance.is_over() { return teacher.perform(edit @dance, gap) }
  @dance = Dance()
  @set_clock(now)
}

fn Session.advance_player(edit self, gap: Int) {
  proved require @mode == :playing

  hats = @dance.contest.trophies.size
  @dance.advance(gap)
  if @dance.contest.trophies.size > hats { @album.add_win(@dance.contest) }
}

// The player's dance at the moment of an event, before the event does anything to it.
spec fn dance_at(session: Session, now: F64) -> Dance? {
  behind = session.gap_to(now)
  after_ticks(session.dance, if behind <= 1000 { behind } else { 0 })
}

spec fn only_the_showing_ended(before: Session, after: Session) -> Bool {
  identical(after, Session { ..before, showing: none, started_at: after.started_at })
}

pub fn Session.press(edit self, by: Holder, now: F64) {
  // While a dance is under way, no press is lost, whatever its stamp, unless the button is down.
  claim if old @holder is not none { identical(self, old self) }
  claim if old @holder is none and old @can_pause() {
    @holder == by
      and @dance.is_held
      and dance_at(old self, now) is some(then)
      and @dance.time == then.time
      and identical(flight_in(@dance.phase), flight_in(then.phase))
      and (@dance.phase is :crouching(_)) == (then.phase is :standing(_) | :crouching(_))
  }

  claim if old @showing is not none { only_the_showing_ended(old self, self) }

  // Otherwise a press ends a pause. It's a tuck if the dancer was in one, or would land short
  // without one. Anywhere else it does nothing more, so a tap to go on starts no jump and spoils no
  // landing.
  claim if old @mode == :paused and old @showing is none {
    @mode == :playing
      and @holder == by
      and identical(@dance.phase, old @dance.phase)
      and @dance.is_held
        == (old @dance.is_held or (@dance.phase is :leaping(leap) and leap.landing() == :short))
  }

  if @holder is not none { return }
  if @showing is not none { return @end_showing(now) }
  @catch_up(now)
  match @mode {
    :watching => @start(now)
    :playing if @is_over() => if by == :key { @start(now) }
    :playing => {
      @holder = by
      @dance.press()
    }
    :paused => {
      @unpause(by, now)
      if @dance.phase is :leaping(attempt) and attempt.landing() == :short { @dance.press() }
    }
  }
}

pub fn Session.release(edit self, by: Holder, now: F64) {
  // Letting go takes effect at its own moment, and a crouch becomes the jump that was aimed then.
  claim if old @holder == by {
    @holder is none
      and not @dance.is_held
      and dance_at(old self, now) is some(then)
      and @dance.time == then.time
      and if then.aim() is some(path) {
        flight_in(@dance.phase)?.path == path
      } else {
        identical(@dance.phase, then.phase)
      }
  } else {
    identical(self, old self)
  }

  if @holder != by { return }
  @catch_up(now)
  @holder = none
  @dance.release()
}

// The browser has taken a touch for a gesture of its own, which isn't a wish to jump.
pub fn Session.cancel(edit self, by: Holder) {
  if @holder != by { return }
  @holder = none
  @dance.relax()
}

// The release may never be heard, so the button is given up here. Only a leap keeps its tuck.
pub fn Session.pause(edit self) {
  // A pause costs no time, no momentum and no try, and starts no jump.
  claim @dance.time == old @dance.time
    and identical(@dance.tally, old @dance.tally)
    and identical(@dance.contest, old @dance.contest)
  claim identical(@dance.phase, old @dance.phase) or @dance.phase is :standing(_)
  claim if old @can_pause() { @mode == :paused }

  if @mode != :playing { return }
  if @can_pause() { @mode = :paused }
  if @dance.phase is not :leaping(_) { @dance.relax() }
  @holder = none
}

pub fn Session.toggle_pause(edit self, now: F64) {
  claim if old @showing is not none { only_the_showing_ended(old self, self) }

  if @showing is not none { return @end_showing(now) }
  if @mode != :paused { return @pause() }
  @dance.relax()
  @unpause(none, now)
}

fn Session.unpause(edit self, by: Holder?, now: F64) {
  proved require @mode == :paused and @showing is none and (by is not none or not @dance.is_held)

  @mode = :playing
  @album = @album.with_best_chosen(false)
  @holder = by
  @set_clock(now)
}

// The rest is how the page reaches the album.

pub fn Session.hats_won(self) -> Int {
  if @mode == :watching { 0 } else { @dance.contest.trophies.size }
}

// The most hats in any of the player's dances that are still known.
pub fn Session.most_hats(self) -> Int {
  spec own = if @mode == :watching { 0 } else { @dance.contest.trophies.size }
  spec best = @album.best_dance.trophies.size
  spec last = @album.last_dance.trophies.size
  claim result >= best and result >= last and result >= own
  claim result == best or result == last or result == own

  max(@hats_won(), @album.most_hats())
}

pub fn Session.in_strip(self) -> InStrip {
  claim (result == :best_dance) == @album.is_best_chosen
  claim (result == :last_dance)
    == (@album.last_dance.trophies.size > 0
      and not @album.is_best_chosen
      and (@mode == :watching or @dance.contest.trophies.is_empty()))

  @album.in_strip(@hats_won())
}

pub fn Session.strip(self) -> Contest {
  match @in_strip() {
    :present_dance => @dance.contest
    :last_dance => @album.last_dance
    :best_dance => @album.best_dance
  }
}

// Whether the strip has hats of the player's, and so isn't empty or the teacher's.
pub fn Session.can_save_strip(self) -> Bool { @hats_won() > 0 or @in_strip() != :present_dance }

// The best dance is offered on the title, in a pause and at the result.
pub fn Session.offers_best(self) -> Bool {
  (@mode != :playing or @dance.is_over()) and @album.offers_best(@hats_won())
}

pub fn Session.toggle_best(edit self) {
  spec is_chosen = old @offers_best() and not old @album.is_best_chosen
  claim identical(self, Session { ..old self, album: (old @album).with_best_chosen(is_chosen) })

  if @offers_best() { @album = @album.with_best_chosen(not @album.is_best_chosen) }
}

pub fn Session.recall_last_dance(edit self, kept: Contest) {
  claim identical(self, Session { ..old self, album: (old @album).with_last_dance(kept) })

  @album = @album.with_last_dance(kept)
}

pub fn Session.recall_best_dance(edit self, kept: Contest) {
  claim identical(self, Session { ..old self, album: (old @album).with_best_dance(kept) })

  @album = @album.with_best_dance(kept)
}
