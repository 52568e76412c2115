// The last screen of a day at the chop bar, beside the cut of one of its plates.
import browser
import fields
import icons { Icon }
import extra/data_table

import ./rules/day { Day, Plate }
import ./session

data Sale { index: Int, order: Text, smoothness: Text, softness: Text, pay: Int }
Sale is fields.Fields

fn sales_of(plates: [Plate]) -> List<Sale> {
  List.filled_by(plates.size, index => Sale {
    index,
    order: plates[index].order.title(),
    smoothness: "{plates[index].meal.smoothness()}%",
    softness: plates[index].meal.softness().title,
    pay: plates[index].pay(),
  })
}

fn show_row_of(button: HTMLElement) {
  if button.closest("tr") is some(row) { row.scroll_into_view(block: :nearest) }
}

pub view Closing(day: Day) {
  live columns = [
    data_table.column("order", "Order", sortable: false),
    data_table.column("smoothness", "Smooth", sortable: false, numeric: true),
    data_table.column("softness", "Softness", sortable: false),
    data_table.column("pay", "Cedis", sortable: false, numeric: true),
  ]
  live table = data_table.table(sales_of(day.plates), sale => "{sale.index}", @columns)

  <section class="panel closing">
    <h1>"Takings: {day.takings()} cedis"</h1>
    if session.is_new_best {
      <p class="aside record"><b class="new-best">"Your best day yet!"</b></p>
    } else if session.best_day.takings > 0 {
      <p class="aside record">"Your best day took {session.best_day.takings} cedis."</p>
    }
    <data_table.Table table={@table} label="Plates" class="sales" cards={false}>
      view cell(sale, field) {
        if field == "order" {
          is_chosen = sale.index == session.chosen_plate
          if is_chosen { <Icon name={icons.play} class="mark"/> }
          <button
            class="plain row-link"
            aria-current={is_chosen}
            on.mount={if is_chosen { show_row_of(element) }}
            on.click={session.show_plate(sale.index)}
          >
            {sale.order}
          </button>
        } else {
          "{@table.cell_text(sale, field)}"
        }
      }
    </data_table.Table>
    if session.shown_plate is some(plate) {
      <p class="aside reason" role="status">"{plate.order.title()}: {plate.reason()}"</p>
    }
    <div class="choices">
      <button class="primary" autofocus on.click={session.open_bar()}>"Open again"</button>
      <button on.click={session.show_title()}>"First screen"</button>
    </div>
  </section>
}
