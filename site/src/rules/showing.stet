// One figure, which the teacher dances when he's asked to. It's a leap out of his whole dance.
import ./dance { Dance, recovery_time }
import ./marks { Figure }
import ./teacher

// The build dances up to each of these, which it notes as slow, so that a phone needn't.
const openings: List<Dance> = Figure.all.map(teacher.ready_for)

pub type Showing { pub readonly figure: Figure, pub readonly dance: Dance }

pub fn Showing.new(figure: Figure) -> Showing { Showing { figure, dance: openings[Int(figure)] } }

// The height of the hat that he leaps for. The dance's own goes up as he lands.
pub fn Showing.hat_height(self) -> Int { openings[Int(@figure)].contest.hat_height() }

pub fn Showing.is_over(self) -> Bool {
  @dance.last_leap is not none
    and @dance.last_landing is some(landing)
    and @dance.time - landing >= recovery_time
}

pub fn Showing.advance(edit self, milliseconds: Int) {
  for _ in 0..milliseconds {
    if not @is_over() { teacher.perform(edit @dance, 1) }
  }
}
