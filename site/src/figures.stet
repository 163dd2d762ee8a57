// The judges' table, which is opened from the title or from a pause.
import fields
import extra/data_table { column }
import widgets/dialog
import ./game
import ./input { SideButton }
import ./rules/flight { degree }
import ./rules/marks { Figure, Medal, on_beat_marks, steady_leeway, steady_marks }

// The list goes away with its panel during a showing, and comes back with the focus on this one.
var last_shown: Figure? = none

pub fn open() {
  game.set_figures_open(true)
  @last_shown = none
}

// A dialog gives the focus back to its button, where Space would open it again.
fn close() {
  game.set_figures_open(false)
  input.return_to_stage()
}

data Line { figure: Text, steps: Text, marks: Text }
Line is fields.Fields

fn steps(figure: Figure) -> Text {
  match figure {
    :single => "One somersault. Tuck, and let go in the green."
    :kick_and_turn => "Two, with the kick in the first. Kick as in a Single, then tuck again at "
      + "once, until the next green."
    :double => "Two, with the kick in the second. Tuck at once, and hold past the first green. "
      + "Let go to kick when the spark is an eighth of a turn past the bottom, then tuck again "
      + "until the green. At the highest hats, one long tuck can do it."
    :triple => "Three, at the highest hats. Kick as in a Double, then tuck again at once, past "
      + "one green and on to the next."
  }
}

fn lines() -> List<Line> {
  var all = Figure.all.map(figure => Line {
    figure: figure.title,
    steps: steps(figure),
    marks: "{figure.marks}",
  })

  all.push(Line {
    figure: "On the beat",
    steps: "Take off on a rose, and you'll land on one.",
    marks: "+{on_beat_marks}",
  })

  all.push(Line {
    figure: "Steady",
    steps: "Land within {steady_leeway / degree} degrees of upright, under the dial's gold bar.",
    marks: "+{steady_marks}",
  })

  all
}

pub view Figures() {
  live columns = [
    column("figure", "Figure", sortable: false),
    column("steps", "How to dance it", sortable: false),
    column("marks", "Marks", sortable: false, numeric: true),
  ]
  live table = data_table.table(lines(), line => line.figure, @columns)

  <dialog.Dialog class="figures" aria-label="Figures and marks" on.close={close()}>
    <header>
      <h2>"Figures and marks"</h2>
      <button class="quiet" on.click={close()}>"Close"</button>
    </header>
    <p>"Only a leap that wins the hat earns marks."</p>
    <data_table.Table table={@table} label="Figures" cards={false}>
      view cell(line, field) {
        <span>{@table.cell_text(line, field)}</span>
        if field == "figure"
            and Figure.all.first_where(it => it.title == line.figure) is some(figure) {
          <ShowMe figure={figure}/>
        }
      }
    </data_table.Table>
    <p>{Medal.all.map(medal => "{medal.title} from {medal.least_score}.").join(" ")}</p>
  </dialog.Dialog>
}

view ShowMe(figure: Figure) {
  <SideButton
    class="call"
    aria-label="Show me the {figure.title}"
    autofocus={@last_shown == figure}
    on.keydown={input.ignore_held_key(event)}
    on.use={
      @last_shown = figure
      game.show(figure, value)
    }
  >
    "Show me"
  </SideButton>
}
