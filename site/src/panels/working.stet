// A bowl's arithmetic, for anyone who doubts the count or can't see the graph.
import fields
import extra/data_table
import widgets/dialog
import ../rules/bowl { Bowl }
import ../rules/intuition { felt_counts, marked_stages }

data Step { move: Text, held: Text, aside: Text, felt: Text, is_guess: Bool }
Step is fields.Fields

fn steps(bowl: Bowl) -> List<Step> {
  felt = felt_counts(bowl)
  List.filled_by(felt.size, index => Step {
    move: if index == 0 { "Start" } else { "{index}. {bowl.routine.moves[index - 1].label}" },
    held: bowl.routine.stages[index].held.with_commas(),
    aside: bowl.routine.stages[index].aside.with_commas(),
    felt: felt[index].with_commas(),
    is_guess: marked_stages(bowl).has(index),
  })
}

pub view Working(bowl: Bowl, on.close) {
  live columns = [
    data_table.column("move", "Move", sortable: false),
    data_table.column("held", "In hand", sortable: false, numeric: true),
    data_table.column("aside", "On tray", sortable: false, numeric: true),
    data_table.column("felt", "Your gut", sortable: false, numeric: true),
  ]

  // A page fits its columns to their longest cells, which an unpaged list doesn't.
  live one_page = data_table.Query { page_size: bowl.routine.stages.size }
  live rows = data_table.table(steps(bowl), step => step.move, @columns, query: @one_page)

  <dialog.Dialog class="working" aria-label="Move by move" on.close={on.close()}>
    <div class="panel">
      // The dialog opens scrolled to whatever has the focus, so that's at its top.
      <div class="title">
        <h2>"Move by move"</h2>
        <button autofocus on.click={on.close()}>"Close"</button>
      </div>
      <data_table.Table table={@rows} label="Moves" cards={false} style.max-height="55dvh">
        view cell(step, field) {
          if field == "felt" and step.is_guess {
            <b class="gut"><span role="img" aria-label="Your guess:">"★"</span>" {step.felt}"</b>
          } else {
            {@rows.cell_text(step, field)}
          }
        }
      </data_table.Table>
      <p class="muted">
        if bowl.is_lesson {
          "★ marks your own guesses. The rest are filled in as if, from one guess to the next, "
          "your gut divided by the count changed by the same factor at each move."
        } else {
          "Your gut's counts are worked back from your guess, as if you misjudged every move alike."
        }
      </p>
    </div>
  </dialog.Dialog>
}
