// The saved layouts, and one of them beside the layout on the screen, product by product.
import extra/term_ui as ui
import ./app { App }
import ./change_color { change_style }
import ./comparison { Scored }
import ./plan { Plan }
import ./room
import ./travel { Score }
import ./wording

fn columns(first_title: Str) -> List<ui.TableColumn> {
  [
    ui.TableColumn { title: first_title },
    ui.TableColumn { title: "Saved", width: :fixed(12), align: :right },
    ui.TableColumn { title: "On screen", width: :fixed(12), align: :right },
    ui.TableColumn { title: "Change", width: :fixed(13), align: :right },
  ]
}

pub fn show(edit app: App, layouts: [Scored], message_rows: Size) {
  frozen = copy app.plan
  plan = frozen.value
  app.selected = ui.table_list(
    "layouts",
    columns("Layout"),
    layouts.size,
    app.selected,
    height: :fixed(min(layouts.size, room.max_layout_rows) + 1),
    (row, column) => cell(
      column,
      layouts[row].saved.name,
      layouts[row].total,
      plan.travel.total,
      plan,
    ),
  )

  ui.separator()
  chosen = layouts[app.selected]
  mix = plan.mix
  app.selected_product = ui.table_list(
    "by product",
    columns("Product"),
    mix.products.size,
    app.selected_product,
    height: :fixed(min(mix.products.size, room.product_rows(message_rows)) + 1),
    (row, column) => {
      cell(column, mix.products[row].name, chosen.products[row], plan.travel.products[row], plan)
    },
  )
}

fn cell(column: Size, title: Str, saved: Score, now: Score, plan: Plan) {
  match column {
    0 => ui.label(title)
    1 => ui.label(wording.score(saved), align: :right)
    2 => ui.label(wording.score(now), align: :right)
    else =>
      ui.label(wording.change(saved, now) else "", change_style(saved, now, plan), align: :right)
  }
}
