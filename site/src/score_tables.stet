// How each junior did on a test, and how hard each case was.
import extra/data_table
import ../../src/results { Score }

pub view JuniorScores(test_id: Str, scores: List<Score>) {
  live table = data_table.table(scores, score => score.id, columns("Junior"), default_sort: "name")

  <data_table.DataTable table={@table} label="Juniors" empty="Nobody has answered yet.">
    view cell(score, field) {
      match field {
        "name" => <a class="row-link" href="/tests/{test_id}/juniors/{score.id}">{score.name}</a>
        else => "{@table.cell_text(score, field)}"
      }
    }
  </data_table.DataTable>
}

pub view CaseScores(scores: List<Score>) {
  live table = data_table.table(scores, score => score.id, columns("Client"), default_sort: "name")

  <data_table.DataTable table={@table} label="Cases" empty="Nobody has answered yet."/>
}

fn columns(name_label: Str) -> List<data_table.Column> {
  [
    data_table.column("name", name_label),
    data_table.column("answers", "Answers"),
    data_table.column("right_decisions", "Right decisions"),
    data_table.column("solved_first_try", "Solved, first try"),
    data_table.column("solved", "Solved, any try"),
    data_table.column("misunderstood", "Misunderstood", cell_class: "wrap"),
  ]
}
