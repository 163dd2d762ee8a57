import ./helpers { leap }

test "a foul and a late kick each get their own lesson" {
  expect lesson(leap(1200, 310, 0, 800)) == "A foot has to touch the hat first."
  expect lesson(leap(1200, 310, 900, 1400)) == "Tuck at once, and aim for the middle of the green."
}
