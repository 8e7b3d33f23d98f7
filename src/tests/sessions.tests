// Generated sessions of keys, compared with the slow model.
import io
import ../app { App }
import ../files
import ../grid { Side }
import ../layout { Layout }
import ../travel { Score }
import ../wording
import ../helpers/desk { desk }
import ../helpers/keys { escape, letter }
import ../helpers/model { model_feet }
import ../helpers/plants { mix_with_returns, returns_header, street }

with files

const all_keys = "hjklHJKLaoenxb\r\rrpd[]-+uUsswcmfy?1\t\x1b\x1b"

test "whatever is typed, the figures are the model's" (keys: List<u8>, columns: u8, rows: u8) {
  var desk = desk()
  desk.session.resize((columns % 100, rows % 30))
  for key in keys.first_items(60) {
    _ = desk.press("{Char(all_keys[key % all_keys.size])}")
    plan = desk.app.shown()
    feet = model_feet(plan.layout.stations, plan.layout.value, desk.app.plan.mix.value)
    expect plan.travel.total == if feet is some(known) { :complete(known) } else { :incomplete }
    expect plan.layout.aisles.has(desk.app.cursor)
  }
}

// Whole actions, since single keys at random seldom keep a layout complete.
type Edit = shift(Side) | paint(Side) | one_way(Side) | erase | bolt | remove | swap

type Action = walk(Side) | change(Edit) | undo | redo | save | open | load(Week)

type Actions = List<Action> where it.size <= 20

table Week | rows: Str {
  washers  | "Washer,95,10,A>C,"
  dryers   | "Dryer,7,2,D>A>B,no"
  both     | "Washer,1,10,A>D>A,no\nDryer,30,4,B>D,no"
  returns  | "Washer,3,1,A>D>B,yes\nDryer,30,4,B>D,no"
}

fn keys_for(action: Action) -> Text {
  match action {
    :walk(side) => "{letter(side)}{letter(side)}"
    :change(:shift(side)) => "\r{letter(side)}\r"
    :change(:paint(side)) => "a{letter(side)}{letter(side)}"
    :change(:one_way(side)) => "jo{letter(side)}{letter(side)}{escape}k"
    :change(:erase) => "jek"
    :change(:bolt) => "b"
    :change(:remove) => "x"
    :change(:swap) => "s\r"
    :undo => "u"
    :redo => "U"
    :save => "w\x15Now\ry"
    :open => "c\ry"
    :load(_) => "m"
  }
}

fn model_score(layout: Layout, week: Week) -> Score {
  :complete(
    model_feet(layout.stations, layout, mix_with_returns(week.rows)) else return :incomplete
  )
}

// What the headline says of empty carts, which is all that the day would lose if none returned.
fn model_empty_part(layout: Layout, week: Week) -> Text {
  if not week.rows.contains("yes") { return "" }
  feet = model_feet(layout.stations, layout, mix_with_returns(week.rows))
  loaded = model_feet(layout.stations, layout, mix_with_returns(week.rows.replace("yes", "no")))
  (some(whole), some(part)) = (feet, loaded) else panic("the layout is complete")
  " ({wording.distance(whole - part)} empty)"
}

test "over a day's work, the headline, undo and the saved layout follow a model" (
  actions: Actions,
) {
  var desk = desk(), week = Week.washers, saved: Layout? = none
  var history: List<Layout> = [street(["A", "B", "C", "D"])], now = 0
  desk.app = App.new(mix_with_returns(week.rows), history[0])
  for action in actions {
    if action is :load(next) {
      week = next
      io.save("week.csv", "{returns_header}{week.rows}")
    }

    before = copy history[now]
    screen = desk.press(keys_for(action) + escape + escape)
    after = copy desk.app.plan.layout.value
    match action {
      :undo => now = max(now - 1, 0)
      :redo => now = min(now + 1, history.size - 1)
      :save => saved = before
      :change(_) | :open => if after != before {
        now += 1
        history.truncate(now)
        history.push(after)
      }
      :walk(_) | :load(_) => {}
    }

    expect after == history[now]
    if action is :open and saved is some(opened) { expect after == opened }
    if action is :change(edit_made) and edit_made is not :bolt {
      expect before.stations.all(station => not station.is_bolted or after.stations.has(station))
    }

    score = model_score(after, week)
    if action is :change(:swap) and after != before {
      expect score.beats(model_score(before, week))
    }

    change = saved.map(layout => wording.change(model_score(layout, week), score) else "") else ""
    headline = screen.lines()[0].trim()
    if score is :incomplete {
      expect headline.starts_with("Incomplete: ")
    } else {
      since = if change.is_empty() { "" } else { "  {change} from Now" }
      expect headline == "{wording.score(score)} a day{model_empty_part(after, week)}{since}"
    }

    expect desk.app.is_unsaved() == (saved != after)
  }
}
