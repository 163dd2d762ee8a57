// One figure, which the teacher dances when he's asked to. It's a leap out of his whole dance.
import ./dance { Dance, recovery_time }
import ./marks { Figure }
import ./teacher

// The build dances up to each of these, which it notes as slow, so that a phone needn't.
const openings: List<Dance> = Figure.all.map(teacher.ready_for)

pub type Showing { pub readonly figure: Figure, pub readonly dance: Dance }

pub fn Showing.new(figure: Figure) -> Showing { Showing { figure, dance: openings[Int(figure)] } }

// The height of the hat that he leaps for. The dance's own goes up as he lands.
pub fn Showing.hat_height(self) -> Int { openings[Int(@figure)].contest.hat_height() }

pub fn Showing.is_over(self) -> Bool {
  @dance.last_leap is not none
    and @dance.last_landing is some(landing)
    and @dance.time - landing >= recovery_time
}

pub fn Showing.advance(edit self, milliseconds: Int) {
  claim identical(after_steps(old self, milliseconds), some(self))

  for count in 0..milliseconds {
    invariant identical(after_steps(old self, count), some(self))

    @step()
  }
}

fn Showing.step(edit self) {
  if not @is_over() { teacher.perform(edit @dance, 1) }
}

// This is none only if a step panics.
pub spec fn after_steps(showing: Showing, count: Int) -> Showing? {
  if count <= 0 { return showing }
  stepped(try after_steps(showing, count - 1))
}

fn stepped(take showing: Showing) -> Showing? {
  showing.step()
  showing
}

// However the time is cut into frames, a showing comes out the same.
pub proof fn steps_add_up(showing: Showing, first: Int, second: Int) {
  require first >= 0 and second >= 0
  claim if after_steps(showing, first) is some(midway) {
    identical(after_steps(midway, second), after_steps(showing, first + second))
  }

  if second > 0 { steps_add_up(showing, first, second - 1) }
}

// Whether a showing, danced to its end, wins one hat with its figure, on the beat and steady.
fn is_danced_as_asked(figure: Figure) -> Bool {
  var showing = Showing(figure)
  hats = showing.dance.contest.trophies.size
  while not showing.is_over() { showing.step() }
  [won] = showing.dance.contest.trophies[hats..] else return false
  won.figure() == figure and won.timing == :on_beat and won.is_steady()
}

// A proof can't follow a whole leap, so the build dances all four.
const danced_as_asked = Figure.all.filter(is_danced_as_asked)

claim every figure: Figure { danced_as_asked.has(figure) }
