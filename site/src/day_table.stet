// Every day of a migration, side by side.
import fields
import extra/data_table
import ./rules/report { DayReport }

data Row { number: Int, colony: Int, food: Int, left_behind: Int, hatched: Int, cost: Int }
pub Row is fields.Fields

pub view DayTable(days: List<DayReport>) {
  live rows = List.filled_by(days.size, i => row_for(i + 1, days[i]))
  live columns = [
    data_table.column("number", "Day", sortable: false),
    data_table.column("colony", "Colony", sortable: false),
    data_table.column("food", "Food", sortable: false),
    data_table.column("left_behind", "Left behind", sortable: false),
    data_table.column("hatched", "Hatched", sortable: false),
    data_table.column("cost", "Cost", sortable: false),
  ]
  live table = data_table.table(@rows, row => "{row.number}", @columns)

  <data_table.Table table={@table} label="The five days" cards={false} class="day-table">
    view cell(row, field) {
      match field {
        "food" => "{row.food.with_commas()} mg"
        "cost" => <span class={if row.cost > 0 { "loss" } else { "gain" }}>
          "{row.cost.with_commas()} mg"
        </span>
        else => "{@table.cell_text(row, field)}"
      }
    }
  </data_table.Table>
}

fn row_for(number: Int, entry: DayReport) -> Row {
  day = entry.day
  Row {
    number,
    colony: day.colony,
    food: day.food,
    left_behind: day.left_behind(),
    hatched: day.hatched(),
    cost: entry.cost,
  }
}
