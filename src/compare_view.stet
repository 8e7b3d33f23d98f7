// The saved layouts, and one of them beside the layout on the screen, product by product.
import extra/term_ui as ui
import extra/tui { Style }
import ./app { App }
import ./comparison { Scored }
import ./plan { Plan }
import ./room
import ./travel { Score }
import ./wording

fn columns(first_title: Str) -> List<ui.TableColumn> {
  [
    ui.TableColumn { title: first_title },
    ui.TableColumn { title: "Saved", width: :fixed(12), align: :right },
    ui.TableColumn { title: "On screen", width: :fixed(12), align: :right },
    ui.TableColumn { title: "Change", width: :fixed(13), align: :right },
  ]
}

pub fn show(edit app: App, layouts: [Scored], message_rows: Size) {
  frozen = copy app.plan
  plan = frozen.value
  app.selected = ui.table_list(
    "layouts",
    columns("Layout"),
    layouts.size,
    app.selected,
    height: :fixed(min(layouts.size, room.max_layout_rows) + 1),
    (row, column) => cell(
      column,
      layouts[row].saved.name,
      layouts[row].total,
      plan.travel.total,
      plan,
    ),
  )

  ui.separator()
  chosen = layouts[app.selected]
  mix = plan.mix
  app.selected_product = ui.table_list(
    "by product",
    columns("Product"),
    mix.products.size,
    app.selected_product,
    height: :fixed(min(mix.products.size, room.product_rows(message_rows)) + 1),
    (row, column) => {
      cell(column, mix.products[row].name, chosen.products[row], plan.travel.products[row], plan)
    },
  )
}

fn cell(column: Size, title: Str, saved: Score, now: Score, plan: Plan) {
  match column {
    0 => ui.label(title)
    1 => ui.label(wording.score(saved), align: :right)
    2 => ui.label(wording.score(now), align: :right)
    else =>
      ui.label(wording.change(saved, now) else "", change_style(saved, now, plan), align: :right)
  }
}

// `now` is the plan's total, or the figure of one of its products.
pub fn change_style(before: Score, now: Score, plan: Plan) -> Style {
  // An incomplete layout never gets the green of a saving, however short its other trips are.
  claim if now is :incomplete or not plan.gaps.is_empty() { result.color != :green }

  spec saving = if plan.gaps.is_empty() { tui.Color.green } else { :usual }
  claim result.color == match (before, now) {
    (:complete(was), :complete(feet)) => if feet < was {
      saving
    } else if feet > was {
      :red
    } else {
      :usual
    }
    (:complete(_), :incomplete) => :red
    (:incomplete, :complete(_)) => saving
    (:incomplete, :incomplete) => :usual
  }

  if now.beats(before) and plan.travel.total is :complete(_) { return Style { color: :green } }
  if before.beats(now) { Style { color: :red } } else { Style {} }
}
