// The planner's actions that use the disk. A failure becomes a notice, and the work stays on the
// screen.
import unicode
import ./app { App, Contents, empty_floor, is_safe_to_drop }
import ./archive { Saved }
import ./comparison { Scored }
import ./files { ComparisonResult, Files }

// Starts on the layout that was saved last, or on an empty floor.
pub fn start(files: Files) -> App {
  claim if succeeds {
    any Files.read_mix(_) returned mix { identical(result.plan.mix.value, mix) }
  }

  mix = files.read_mix()
  archive = files.read_archive()
  latest = archive.layouts.last() else return App.new(mix, empty_floor())
  var app = App.new(mix, latest.layout.value)
  app.mark_saved_as(latest.name)
  app
}

pub fn reload_mix(edit app: App, files: Files) {
  claim (Files.read_mix failed and identical(app.plan, old app.plan))
    or any Files.read_mix(_) returned mix { identical(app.plan.mix.value, mix) }

  mix = files.read_mix() catch e { return app.notice.add("Mix not changed: {e.message}") }
  app.notice = "Loaded {mix.products.size.with_noun("product", "products")}."
  app.set_mix(mix)
}

// Saves the layout under the typed name.
pub fn save(edit app: App, files: Files, may_replace: Bool) {
  // The layout only stops counting as unsaved once it has been written.
  claim before App.mark_saved_as(_, _) { Files.save returned :saved(_) }

  name = "{unicode.trim(app.typed)}"
  if name.is_empty() { return }

  result = files.save(
    Saved { name, layout: app.plan.layout },
    app.plan.mix.value,
    may_replace,
  ) catch e {
    return app.notice.add("Not saved: {e.message}")
  }

  match result {
    :name_taken => {
      app.dialog = :replace
      return
    }
    :saved(:written) => app.notice = "Saved {name}, and the comparison by product."
    :saved(outcome) => app.notice = "Saved {what_was_saved(name, outcome)}"
  }

  app.dialog = none
  app.mark_saved_as(name)
}

table what_was_saved(name: Str, outcome: ComparisonResult) -> Text {
  _ | :written             => name
  _ | :not_written(reason) => "{name}, but not the comparison: {reason}"
}

pub fn read_contents(files: Files) -> Contents {
  claim if result is :layouts(layouts) {
    any Files.read_archive(_) returned archive { identical(layouts, archive.layouts) }
  }

  archive = files.read_archive() catch _ { return :unreadable }
  :layouts(archive.layouts)
}

// Finds out whether the floor is still saved. This has to come before the program ends.
pub fn look_at_folder(edit app: App, files: Files) {
  claim identical(app.plan, old app.plan)
  claim app.is_unsaved()
    or (last read_contents(_) returned contents
      and is_safe_to_drop(app.plan.layout.value, contents))

  app.update_origin(read_contents(files))
}

pub fn compare(edit app: App, files: Files) {
  archive = files.read_archive() catch e {
    app.update_origin(:unreadable)
    return app.notice.add(e.message)
  }

  if archive.layouts.is_empty() { app.notice.add("No layout has been saved yet.") }

  app.show_saved(comparison.score_all(archive, app.plan.mix.value))
  app.selected =
    archive.layouts.find_where(saved => saved.name == app.origin.baseline()?.saved.name) else 0
}

// Deletes the selected one of the listed layouts, and goes back to the comparison.
pub fn delete(edit app: App, files: Files, listed: [Scored]) {
  claim Files.delete.calls.size <= 1
  claim before Files.delete(_, deleted, _) { identical(deleted, listed[old app.selected].saved) }

  // Deleting isn't an edit of the floor.
  claim identical(app.plan, old app.plan)

  // What has been deleted no longer vouches for the floor on the screen being saved.
  claim if Files.delete returned (:deleted(_), _) {
    if app.origin is :held(scored) { scored.saved.name != listed[old app.selected].saved.name }
  }

  chosen = listed[app.selected].saved
  (result, left) = files.delete(chosen, app.plan.mix.value) catch e {
    app.dialog = :compare(Frozen.of(listed))
    app.notice = "Not deleted: {e.message}"
    return
  }

  app.notice = match result {
    :deleted(:written) => "Deleted {chosen.name}."
    :deleted(:not_written(reason)) =>
      "Deleted {chosen.name}, but the comparison wasn't written: {reason}"
    :already_gone => "Not deleted: {chosen.name} is already gone."
    :replaced => "Not deleted: another planner has just saved over {chosen.name}."
  }

  app.selected = next_choice(listed[app.selected..], left)
  app.show_saved(left)
}

// The row of the first candidate that's still saved, or else the last row. They're matched by name,
// since another planner may have changed the rows.
fn next_choice(candidates: [Scored], left: [Scored]) -> Size {
  for candidate in candidates {
    if left.find_where(each => each.saved.name == candidate.saved.name) is some(row) { return row }
  }

  max(left.size - 1, 0)
}

// A rescue can't be tried again, so it waits much longer for another planner's save.
const rescue_lock_wait = 5m

// Saves the layout under a name that's free, when there's nobody to ask for one. Returns the
// message that tells the planner so.
pub fn rescue(app: App, files: Files) -> Text {
  (layout, mix) = (app.plan.layout, app.plan.mix.value)
  var name = "Recovered", attempt = 1
  loop {
    match files.save(Saved { name, layout }, mix, may_replace: false, lock_wait: rescue_lock_wait) {
      :saved(outcome) => return "the layout was saved as {what_was_saved(name, outcome)}"
      :name_taken => attempt += 1
    }

    name = "Recovered {attempt}"
  }
}
