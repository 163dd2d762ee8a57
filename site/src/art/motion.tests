import ../rules/teacher

fn lowest_point(body: Body) -> F64 {
  joints = [body.head, body.hip] + body.legs.flat_map(leg => [leg.knee, leg.ankle, leg.toe])
  joints.map(joint => joint.y).min() else panic("a body has joints")
}

test "the dancer never jerks, and never goes through the floor" {
  var dance = Dance(), before = dancer_body(dance)
  for _ in 0..5000 {
    teacher.perform(edit dance, 10)
    after = dancer_body(dance)
    expect (after.center() - before.center()).length() < 22.0
    expect lowest_point(after) > 0.0
    before = after
  }
}

test "the dancer answers a quick tap at once, and is in the air until it lands" {
  length = each(0, 10, 40, 150)
  var dance = Dance(), idle = Dance()
  dance.press()
  dance.advance(length)
  dance.release()
  dance.advance(20)
  idle.advance(length + 20)
  expect (dancer_body(dance).head - dancer_body(idle).head).length() > 3.0

  dance.advance(70)
  while dance.time < 570 {
    expect lowest_point(dancer_body(dance)) > lowest_point(dancer_body(idle))
    dance.advance(10)
  }
}

test "the body that's drawn in a leap is the one that's tested against the hat, kick and all" {
  var dance = Dance(), kicks = 0
  while dance.time < 4200 {
    teacher.perform(edit dance, 10)
    :leaping(attempt) = dance.phase else continue
    if attempt.flight.elapsed >= 90 { expect dancer_body(dance) == Body.in_leap(attempt.flight) }
    if attempt.flight.kick == folding_time { kicks += 1 }
  }

  expect kicks > 0
}

test "a tuck in a hop draws up the knees, and leaves the body's center where it was" {
  var open = Dance()
  open.press()
  open.release()
  var tucked = copy open
  tucked.press()
  open.advance(300)
  tucked.advance(300)
  (loose, tight) = (dancer_body(open), dancer_body(tucked))
  for side in 0..2 {
    expect tight.legs[side].knee.y > loose.legs[side].knee.y + 10.0
  }

  expect (tight.center() - loose.center()).length() < 1e-6
}

test "a dancer who has fallen lies flat, and is on his feet again in time" {
  var dance = Dance()
  dance.press()
  dance.advance(1200)
  dance.release()
  dance.advance(flight.leap_time + 600)
  expect dancer_body(dance).head.y < 30.0
  dance.advance(recovery_time - 601)
  expect dancer_body(dance).head.y > 150.0
}
