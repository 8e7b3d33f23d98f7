// The state of the interface, and what the planner can do to it. Nothing here uses the screen or
// the disk.
import ./grid { Point, Side }
import ./layout { Layout }
import ./mix { Mix }
import ./plan { Plan, work_out }

// What moving the cursor does.
pub type Tool = look | paint | erase

// The state is copied for each key, so its large parts are frozen.
pub data App {
  mix: Frozen<Mix>,
  plan: Frozen<Plan>,
  cursor: Point = Point { x: 0, y: 0 },
  tool: Tool = :look,
  // What the last key did, or why it did nothing.
  notice: Text = "",
}

// An empty floor of this size just fills a terminal of 80 by 24.
pub fn empty_floor() -> Layout { Layout.new(26, 18) }

pub fn App.new(take mix: Mix, take layout: Layout) -> App {
  plan = work_out(Frozen.of(layout), mix)
  App { mix: Frozen.of(mix), plan }
}

fn App.adopt(edit self, take layout: Layout) {
  if layout != @plan.layout.value { @plan = work_out(Frozen.of(layout), @mix.value) }
}

// Makes a change to the layout, or says why it's refused.
fn App.change(edit self, apply: fn(edit Layout) fails layout.Refusal) {
  var changed = copy @plan.layout.value
  apply(edit changed) catch refusal {
    @notice = refusal.message()
    return
  }

  @adopt(changed)
}

pub fn App.step(edit self, side: Side) {
  next = @cursor.toward(side)
  if not @plan.layout.aisles.has(next) { return }
  @cursor = next
  @use_brush()
}

// Starts painting or erasing at the cursor, or stops if that tool is already in use.
pub fn App.toggle_brush(edit self, take brush: Tool) {
  @tool = if @tool == brush { :look } else { brush }
  @use_brush()
}

fn App.use_brush(edit self) {
  if @tool is not :paint | :erase { return }
  (square, is_painted) = (@cursor, @tool is :paint)
  @change((edit layout) => layout.set_aisle(square, is_painted))
}
