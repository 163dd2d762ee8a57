// Rules that span several calls. Nothing calls these functions. Each plays its moves on any dance,
// and is proved to return true.
part of dance

// However the time is cut into frames, the dance comes out the same.
pub fn frames_make_no_difference(dance: Dance, first: Size, second: Size) -> ProofOnly<Bool> {
  claim result

  var in_two = copy dance, in_one = copy dance
  in_two.advance(first)
  in_two.advance(second)
  in_one.advance(first + second)
  proof ticks_add_up(dance, first, second)
  proof_only(identical(in_two, in_one))
}

proof fn ticks_add_up(dance: Dance, first: Int, second: Int) {
  require first >= 0 and second >= 0
  claim if after_ticks(dance, first) is some(midway) {
    identical(after_ticks(midway, second), after_ticks(dance, first + second))
  }

  if second > 0 { ticks_add_up(dance, first, second - 1) }
}
