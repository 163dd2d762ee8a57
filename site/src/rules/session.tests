import ./dance { flight_in }
import ./helpers { singles, try_hat }

// The page has been open for this long when a dance starts. The helpers take times since then.
const opening = 5000.25

fn at(time: Int) -> F64 { opening + F64(time) }

fn started() -> Session {
  var session = Session()
  session.start(at(0))
  session
}

// Draws a frame every 20 ms, from one time until another.
fn frames(edit session: Session, from: Int, to: Int) {
  for time in from..=to by 20 { session.catch_up(at(time)) }
}

fn tap(edit session: Session, down: Int, up: Int) {
  session.press(:key, at(down))
  session.release(:key, at(up))
}

test "a press and a release between frames are timed by their own stamps" {
  var session = started()
  frames(edit session, 0, 600)
  tap(edit session, 607, 864)
  expect session.dance.next_landing() == 864 + 450
}

test "a gap of a second is played through, and a longer one is waited out" {
  for (gap, time) in [(1000, 1600), (1001, 600), (86_400_000, 600)] {
    var session = started()
    frames(edit session, 0, 600)
    session.catch_up(at(600 + gap))
    expect session.dance.time == time

    // Either way, the next frame goes on from there.
    session.catch_up(at(620 + gap))
    expect session.dance.time == time + 20
  }
}

test "a leap that's stalled in its tuck can still be won, on the beat" {
  var session = started()
  tap(edit session, 0, 40)
  tap(edit session, 600, 640)
  session.press(:key, at(1200))
  frames(edit session, 1200, 2400)
  session.release(:key, at(2400))
  session.press(:key, at(2600))
  frames(edit session, 2600, 2800)

  // The page stalls for 2,345 ms, and the last 300 ms of the tuck come after that.
  frames(edit session, 5145, 5445)
  session.release(:key, at(5445))
  frames(edit session, 5445, 6545)
  expect (session.dance.last_landing, session.dance.tally.streak) == (some(4200), 3)
  expect session.dance.contest.trophies.size == 1
}

test "a press that ends a stall counts from the last frame, and is timed from there" {
  var session = started()
  frames(edit session, 0, 600)
  tap(edit session, 3100, 3350)
  expect session.dance.next_landing() == 600 + 250 + 450
}

test "presses that come less than a second apart keep the dance going, even with no frames" {
  var session = started()
  for rose in 0..4 { tap(edit session, 600 * rose, 600 * rose + 40) }
  session.catch_up(at(2500))
  expect (session.dance.time, session.dance.tally.streak) == (2500, 4)
}

test "a stall doesn't turn a tap into a leap" {
  var session = started()
  tap(edit session, 600, 3100)
  expect session.dance.phase is :hopping(_) and session.dance.next_landing() == 1200
}

test "a press that's older than the last frame counts from that frame" {
  var session = started()
  frames(edit session, 0, 620)
  tap(edit session, 605, 645)
  expect (session.dance.time, session.dance.next_landing()) == (645, some(1220))
}

test "a release that's older than the last frame counts from that frame" {
  var session = started()
  session.press(:key, at(600))
  frames(edit session, 600, 860)
  session.release(:key, at(845))
  expect (session.dance.time, session.dance.next_landing()) == (860, some(860 + 450))
}

test "a whole tap that's older than the last frame still hops, and doesn't move the beat" {
  var session = started()
  frames(edit session, 0, 660)
  tap(edit session, 600, 640)
  frames(edit session, 680, 1300)
  expect (session.dance.time, session.dance.last_landing) == (1300, some(1260))
}

test "a tap that's made in a stall, and heard after it, still hops" {
  var session = started()
  frames(edit session, 0, 600)
  session.catch_up(at(4000))
  tap(edit session, 1000, 1040)
  frames(edit session, 4020, 4700)
  expect (session.dance.time, session.dance.last_landing) == (1300, some(1200))
}

test "the fractions of a millisecond in each frame don't add up to a drift" {
  var session = started()
  for frame in 0..=3600 { session.catch_up(opening + F64(frame) * 1000.0 / 60.0) }
  expect session.dance.time == 60_000
}

test "the dance goes on from where it was paused, however long the pause and however it ends" {
  (length, is_by_button) = (each(100, 900, 5000), each(true, false))
  var session = started()
  tap(edit session, 600, 640)
  frames(edit session, 640, 800)
  session.pause()
  frames(edit session, 800, 800 + length)
  if is_by_button {
    tap(edit session, 800 + length, 800 + length)
  } else {
    session.toggle_pause(at(800 + length))
  }

  frames(edit session, 800 + length, 1300 + length)
  expect (session.dance.time, session.dance.last_landing) == (1300, some(1200))
  expect flight_in(session.dance.phase) is none
}

test "a canceled touch doesn't jump, and another finger's being canceled changes nothing" {
  var session = started()
  session.press(:pointer(1), at(600))
  session.cancel(:pointer(2))
  expect session.dance.phase == :crouching(600)
  session.cancel(:pointer(1))
  expect session.dance.phase == :standing(600)
}

test "a pause keeps a leap's tuck, for the button to take up or for Escape to drop" {
  is_by_button = each(true, false)
  var session = started()
  tap(edit session, 0, 600)
  session.press(:key, at(800))
  session.pause()
  if is_by_button { session.press(:key, at(5000)) } else { session.toggle_pause(at(5000)) }
  session.catch_up(at(5200))
  expect flight_in(session.dance.phase)?.fold == if is_by_button { 110 } else { 0 }
}

test "the press that ends a pause is no tuck once he would land upright" {
  var session = started()
  tap(edit session, 0, 600)
  tap(edit session, 800, 1400)
  session.pause()
  tap(edit session, 5000, 5300)
  expect session.dance.phase is :leaping(attempt) and attempt.flight.landing_angle() == 351_000
}

// Wins a hat and falls three times. The last fall lands at 16,800, so the result is up at 18,600.
fn lost(until: Int = 20_000, best: Contest = Contest()) -> Session {
  var session = started(), time = 0
  session.recall_best_dance(best)
  presses = [
    (0, 40), (600, 640), (1200, 2400), (2600, 3100), (6000, 6600), (10_200, 10_800),
    (14_400, 15_000),
  ]
  for (down, up) in presses {
    frames(edit session, time, down)
    session.press(:key, at(down))
    frames(edit session, down, up)
    session.release(:key, at(up))
    time = up
  }

  frames(edit session, time, until)
  session
}

test "only Space dismisses the result, and only once it has been up for a second and a half" {
  for (by, time, is_dismissed) in [
    (Holder.key, 20_099, false),
    (Holder.key, 20_100, true),
    (Holder.pointer(1), 20_900, false),
  ] {
    var session = lost()
    session.press(by, at(time))
    expect session.is_over() != is_dismissed
  }
}

test "the best dance gives way to a higher score, and not to a tie or a lower one" {
  (end, is_beaten) = each((672, true), (700, false))
  var kept = Contest()
  try_hat(edit kept, [(200, end)])
  var session = lost(best: kept)
  expect (session.album.best_dance.score(), session.album.is_new_best) == (16, is_beaten)

  session.recall_best_dance(singles(1))
  expect session.album.is_new_best == is_beaten
  session.recall_best_dance(singles(2))
  session.recall_best_dance(singles(1))
  expect (session.album.best_dance, session.album.is_new_best) == (singles(2), false)
}

test "leaving the window after the last leap lets go of the button" {
  var session = lost(until: 17_000)
  session.press(:key, at(17_000))
  session.pause()
  expect not session.dance.is_held and session.mode == :playing
}

test "the teacher starts again once he has won every hat" {
  var session = Session()
  var most_hats = 0
  for frame in 0..120 {
    session.catch_up(500.0 * F64(frame))
    most_hats = max(most_hats, session.dance.contest.trophies.size)
  }

  expect most_hats == 7 and session.dance.contest.trophies.size < 2
  expect session.mode == :watching and not session.is_over()
  expect session.album.best_dance == Contest()
}

type Wait = Int where 0 <= it <= 1000
type FrameTime = Int where 1 <= it <= 1000

test "the same presses make the same dance at any frame rate" (
  waits: [Wait; 10],
  frame: FrameTime,
) {
  var session = started(), plain = Dance(), time = 0
  for wait in waits {
    for _ in 0..wait {
      time += 1
      plain.tick()
      if time % frame == 0 { session.catch_up(at(time)) }
    }

    if plain.is_held {
      plain.release()
      session.release(:key, at(time))
    } else {
      plain.press()
      session.press(:key, at(time))
    }

    expect session.dance == plain
  }
}

type Hand = key | thumb | finger
type Event = frame | down(Hand) | up(Hand) | cancel(Hand) | blur | escape

// An event's stamp may be older than the one before, or a stall later.
type Jolt = Int where -1500 <= it <= 1500

fn holder_for(hand: Hand) -> Holder {
  if hand == :key { :key } else { :pointer(Int(hand)) }
}

test "keys, fingers, pauses and stalls in any order leave a dance that answers" (
  events: [(Event, Jolt); 16],
) {
  var session = started(), time = 0
  for (event, jolt) in events {
    before = session.dance.time
    time += max(jolt, 0)
    stamp = at(time + min(jolt, 0))
    match event {
      :frame => session.catch_up(stamp)
      :down(hand) => session.press(holder_for(hand), stamp)
      :up(hand) => session.release(holder_for(hand), stamp)
      :cancel(hand) => session.cancel(holder_for(hand))
      :blur => session.pause()
      :escape => session.toggle_pause(stamp)
    }

    expect before <= session.dance.time <= before + 1000
  }

  // Everyone lets go, and there's time for a leap and its recovery. Then a tap has to hop.
  for hand in Hand.all { session.release(holder_for(hand), at(time)) }
  if session.mode == :paused { session.toggle_pause(at(time)) }
  frames(edit session, time, time + 4000)
  down = session.dance.time
  tap(edit session, time + 4000, time + 4040)
  expect session.dance.next_landing() == down + 600
}

// The title as the teacher leaps, or a pause in the player's first tuck. It's then 800.
fn waiting(mode: Mode) -> Session {
  var session = if mode == :watching { Session() } else { started() }
  if mode == :watching {
    frames(edit session, -6000, 800)
  } else {
    tap(edit session, 0, 600)
    session.press(:key, at(800))
    session.pause()
  }

  session
}

test "a showing has the stage and the fiddle for 4.8 s, and leaves what's behind it as it was" {
  (mode, figure) = (each(Mode.watching, Mode.paused), each(Figure.single, Figure.triple))
  before = waiting(mode)
  var session = copy before
  session.show(figure, at(800))
  frames(edit session, 800, 5580)
  session.catch_up(at(5599))
  expect session.showing?.figure == figure and session.on_stage().last_leap is not none
  expect session.has_music() and not session.is_over() and session.strip() == before.strip()
  session.catch_up(at(5600))
  expect session == Session { ..before, started_at: session.started_at }
  expect session.on_stage() == before.dance and not session.has_music()
}

test "a press or Escape ends a showing, and does nothing more" {
  (mode, by) = (each(Mode.watching, Mode.paused), each(some(Holder.key), Holder.pointer(1), none))
  before = waiting(mode)
  var session = copy before
  session.show(:double, at(800))
  frames(edit session, 800, 1100)
  if by is some(holder) { session.press(holder, at(1110)) } else { session.toggle_pause(at(1110)) }
  session.release(by else :key, at(1120))
  expect session == Session { ..before, started_at: session.started_at }

  // The teacher goes on from where he was, and a pause goes on waiting.
  session.catch_up(at(1130))
  expect session.dance.time == before.dance.time + if mode == :watching { 20 } else { 0 }
}

test "a showing is the same through any frames, stalls, old stamps and stray releases" (
  figure: Figure,
  jolts: [Jolt; 8],
) {
  var session = waiting(:paused), time = 800, plain = Showing(figure)
  session.show(figure, at(time))
  for jolt in jolts {
    time += max(jolt, 0)
    session.catch_up(at(time + min(jolt, 0)))
    session.release(:key, at(time))
    session.cancel(:pointer(1))
    session.pause()
    plain.advance(if jolt <= 1000 { jolt } else { 0 })
    expect session.showing == if plain.is_over() { none } else { some(plain) }
  }
}

test "nothing is shown in the middle of a dance" {
  var session = started()
  session.show(:single, at(100))
  expect session == started()
}
