import ./helpers { leap }

test "a foul and a late kick each get their own lesson" {
  expect lesson(leap(1200, 310, 0, 800)) == "A foot has to touch the hat first."
  expect lesson(leap(1200, 310, 900, 1400)) == "Tuck at once, and aim for the middle of the green."
}

test "a leap that kicked the hat isn't called too low" {
  // This crouch was let go 10 ms before its deepest, and its tuck was half as long as it should be.
  attempt = leap(crouch.spring(890, 890, 2, 310).rise, 310, 200, 450)
  expect verdict(attempt).call == "Kicked it, but fell!"
  expect verdict(attempt).detail == "Tuck for longer, until the spark is in the green."
}
