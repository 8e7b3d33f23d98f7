// Compares saved layouts. All of them are measured against the current mix, whichever mix they were
// drawn for, so that their figures can be set side by side.
import csv
import ./archive { Archive, Saved }
import ./mix { Mix }
import ./travel { Score, measure }

// A saved layout, and its travel.
pub data Scored { saved: Saved, products: List<Score>, total: Score }

pub spec fn is_measured(scored: Scored, mix: Mix) -> Bool {
  travel = measure(scored.saved.layout.value, mix)
  scored.products == travel.products and scored.total == travel.total
}

pub fn score(saved: Saved, mix: Mix) -> Scored {
  claim identical(result.saved, saved) and is_measured(result, mix)

  travel = measure(saved.layout.value, mix)
  Scored { saved, products: travel.products, total: travel.total }
}

pub fn score_all(archive: Archive, mix: Mix) -> List<Scored> {
  claim result.size == archive.layouts.size
  claim every i, saved in archive.layouts {
    identical(result[i].saved, saved) and is_measured(result[i], mix)
  }

  archive.layouts.map(saved => score(saved, mix))
}

// A row for each product and one for the total, with a column for each layout.
pub fn to_csv(layouts: [Scored], mix: Mix) -> Text {
  var writer = csv.Writer.for_people(',', [:words])
  writer.write_cell("Product")
  writer.write_cell("Carts a day")
  for layout in layouts { writer.write_cell("{layout.saved.name} (feet a day)") }
  writer.end_row()

  for i, product in mix.products {
    write_row(edit writer, product.name, product.carts(), layouts.map(layout => layout.products[i]))
  }

  carts = mix.products.sum(product => product.carts())
  write_row(edit writer, "All products", carts, layouts.map(layout => layout.total))

  // Excel needs this mark to read the names as UTF-8.
  "\u{feff}{writer.take_text()}"
}

fn write_row(edit writer: csv.Writer, title: Str, carts: Int, scores: [Score]) {
  writer.write_cell(title)
  writer.write_cell("{carts}")
  for each in scores {
    writer.write_cell(if each is :complete(feet) { "{feet}" } else { "incomplete" })
  }

  writer.end_row()
}
