// The state of the interface, and what the planner can do to it. Nothing here uses the screen or
// the disk.
import unicode
import ./archive { Saved }
import ./comparison { Scored, is_measured }
import ./grid { Extent, Point, Side, max_extent }
import ./layout { Layout, Refusal, Station, is_put }
import ./mix { Mix }
import ./plan { Plan, work_out }
import ./routes { Aisle, aisle_at, is_aisle }
import ./spot { Adjustment, Spot }
import ./swaps { Swap, suggest }

// What moving the cursor does.
pub type Tool = look | brush(Brush) | carry(Carried)

pub type Brush = paint | one_way | erase

// A station that has been picked up. The layout doesn't change until it's put down.
pub data Carried { station: Station, landing: Landing }

// What putting a carried station down would do.
pub type Landing = fits(Frozen<Plan>) | refused(Refusal)

// What a look at the folder found. Other planners may change that at any time.
pub type Contents = layouts(List<Saved>) | unreadable

// What's known of the layout that was last saved or opened.
pub type Origin =
  // There's none, or it was found deleted or replaced. That lasts until the next save or open.
  | nowhere
  // The folder held it at the last look.
  | held(Frozen<Scored>)
  // A look at the folder has failed, and none since has found the floor under this layout's name.
  | in_doubt(Saved)

pub table Origin.saved(self) -> Saved? {
  :nowhere         => none
  :held(scored)    => scored.saved
  :in_doubt(saved) => saved
}

// The layout that changes in the mileage are shown against.
pub fn Origin.baseline(self) -> Frozen<Scored>? {
  if self is :held(scored) { scored } else { none }
}

pub type Dialog =
  | new_station
  | floor_size
  | swaps(Frozen<List<Swap>>)
  | save
  | replace
  | compare(Frozen<List<Scored>>)
  | delete(Frozen<List<Scored>>)  // Asks about the one that's selected.
  | open(Saved)
  | quit
  | help

// The state is copied for each key, so its large parts are frozen.
pub type App {
  pub readonly plan: Frozen<Plan>,
  pub readonly origin: Origin = :nowhere,
  // Earlier layouts, and those that have been undone. The nearest of each is last.
  past: List<Frozen<Layout>> = [],
  future: List<Frozen<Layout>> = [],
  // Whether the brush has changed anything since it was picked. A whole stroke is undone at once.
  is_mid_stroke: Bool = false,
  pub readonly cursor: Point = Point { x: 0, y: 0 },
  pub readonly tool: Tool = :look,
  pub dialog: Dialog? = none,
  // The text in the dialog's input, and the rows that are selected in its lists.
  pub typed: Text = "",
  pub selected: Size = 0,
  pub selected_product: Size = 0,
  // What the last key did, or why it did nothing.
  pub notice: Text = "",
}
  // The baseline and the preview of a carried station are measured with the mix that's loaded.
  claim if @origin is :held(scored) { is_measured(scored.value, @plan.mix.value) }
  claim if @tool is :carry(Carried { station, landing: :fits(preview) }) {
    identical(preview.mix, @plan.mix) and is_put(@plan.layout.value, preview.layout.value, station)
  }
  claim every method except [set_mix] { identical(@plan.mix, old @plan.mix) }

// An empty floor of this size just fills a terminal of 80 by 24.
pub fn empty_floor() -> Layout { Layout.new(26, 18) }

pub fn App.new(take mix: Mix, take layout: Layout) -> App {
  claim identical(result.plan.mix.value, mix) and identical(result.plan.layout.value, layout)

  App { plan: work_out(Frozen.of(layout), Frozen.of(mix)) }
}

// The plan to put on the screen, which includes a carried station if it fits where it's held.
pub fn App.shown(self) -> Frozen<Plan> {
  claim identical(result.mix, @plan.mix)
  claim @tool is :carry(_) or identical(result, @plan)

  if @tool is :carry(Carried { landing: :fits(preview), .. }) { preview } else { @plan }
}

fn App.adopt(edit self, take layout: Layout) {
  claim @plan.layout.value == layout

  if layout == @plan.layout.value { return }
  is_brushing = @tool is :brush(_)
  if not (is_brushing and @is_mid_stroke) { @past.push(@plan.layout) }
  @is_mid_stroke = is_brushing
  @future.clear()
  @switch_to(Frozen.of(layout))
}

// The new floor may be smaller, and then the cursor moves in with its walls.
fn App.switch_to(edit self, layout: Frozen<Layout>) {
  @put_back()
  @plan = work_out(layout, @plan.mix)
  @cursor = Point {
    x: min(@cursor.x, layout.aisles.columns - 1),
    y: min(@cursor.y, layout.aisles.rows - 1),
  }
}

// A carried station's preview is for the plan as it is, so it can't outlast that plan.
fn App.put_back(edit self) {
  if @tool is :carry(_) { @tool = :look }
}

pub fn App.drop_tool(edit self) { @tool = :look }

pub fn App.undo(edit self) {
  earlier = @past.pop() else return @notice.add("There's nothing to undo.")
  @future.push(@plan.layout)
  @switch_to(earlier)
}

pub fn App.redo(edit self) {
  later = @future.pop() else return @notice.add("There's nothing to redo.")
  @past.push(@plan.layout)
  @switch_to(later)
}

// Makes a change to the layout, or says why it's refused.
fn App.change(edit self, apply: fn(edit Layout) fails Refusal) {
  var changed = copy @plan.layout.value
  apply(edit changed) catch refusal {
    @notice = refusal.message()
    return
  }

  @adopt(changed)
}

// However many squares it takes, a step is one change, so that it's measured only once.
pub fn App.step(edit self, side: Side, squares: Size = 1) {
  if @tool is :carry(_) { return @adjust(:slide(side), times: squares) }
  var changed = copy @plan.layout.value
  for _ in 0..squares {
    left = @cursor
    if not changed.aisles.has(left.toward(side)) { break }
    @cursor = left.toward(side)
    if @tool is :brush(:one_way) { leave_arrow(edit changed, left, side) }
    @use_brush(edit changed)
  }

  @adopt(changed)
}

// Starts painting or erasing at the cursor, or stops if that tool is already in use.
pub fn App.toggle_brush(edit self, brush: Brush) {
  @tool = if @tool == :brush(brush) { :look } else { :brush(brush) }
  @is_mid_stroke = false
  var changed = copy @plan.layout.value
  @use_brush(edit changed)
  @adopt(changed)
}

// Paints or erases the square under the cursor, if a brush is in use.
fn App.use_brush(edit self, edit changed: Layout) {
  :brush(brush) = @tool else return
  aisle: Aisle? = match brush {
    :paint => :two_way
    :one_way => aisle_at(changed.aisles, @cursor) else :two_way
    :erase => none
  }

  changed.set_aisle(@cursor, aisle) catch refusal { @notice = refusal.message() }
}

// The one-way brush has made an aisle of the square that it leaves, unless a station stands there.
fn leave_arrow(edit layout: Layout, square: Point, arrow: Side) {
  if not is_aisle(layout.aisles, square) { return }
  layout.set_aisle(square, :one_way(arrow)) catch _ { panic("no station stands on an aisle") }
}

// The stations that the mix needs and the layout lacks.
pub fn App.unplaced(self) -> List<Text> {
  @plan.mix.station_names().filter(name => @plan.layout.find(name) is none)
}

pub fn App.ask_for_station(edit self) {
  @typed = @unplaced().first() else ""
  @dialog = :new_station
}

// Starts carrying a new station that has the typed name.
pub fn App.add_station(edit self) {
  name = "{unicode.trim(@typed)}"
  if name.is_empty() { return }
  if @plan.layout.find(name) is not none { return @notice.add("{name} is already placed.") }

  @dialog = none
  spot = Spot {
    left: @cursor.x,
    top: @cursor.y,
    width: 4,
    height: 3,
    pickup: :south,
    drop_off: :south,
  }

  @carry(Station { name, spot })
}

fn App.station_at_cursor(edit self) -> Size? {
  index = @plan.layout.find_at(@cursor)
  if index is none { @notice = "There's no station here." }
  index
}

pub fn App.pick_up(edit self) {
  index = @station_at_cursor() else return
  station = @plan.layout.stations[index]
  if station.is_bolted { return @notice.add(Refusal.bolted(station.name).message()) }
  @carry(station)
}

// The cursor follows the station's corner, so the corner has to stay on the floor. The rest of it
// may hang over a wall until it's put down.
pub fn App.adjust(edit self, adjustment: Adjustment, times: Size = 1) {
  :carry(carried) = @tool else return
  var spot = carried.station.spot
  for _ in 0..times {
    next = spot.adjusted(adjustment) else break
    if not @plan.layout.aisles.has(next.corner()) { break }
    spot = next
  }

  if spot != carried.station.spot { @carry(Station { ..carried.station, spot }) }
}

fn App.carry(edit self, take station: Station) {
  @cursor = station.spot.corner()
  @tool = :carry(Carried { landing: @try_landing(station), station })
}

fn App.try_landing(self, station: Station) -> Landing {
  var layout = copy @plan.layout.value
  layout.put(station) catch refusal { return :refused(refusal) }
  :fits(work_out(Frozen.of(layout), @plan.mix))
}

// If the station doesn't fit, it stays in hand. The screen already says why.
pub fn App.put_down(edit self) {
  claim @plan.layout.value == (old self).shown().layout.value

  :carry(Carried { landing: :fits(preview), .. }) = @tool else return
  @adopt(preview.layout.value)
  @tool = :look
}

pub fn App.remove_station(edit self) {
  index = @station_at_cursor() else return
  @change((edit layout) => layout.remove(index))
}

pub fn App.toggle_bolts(edit self) {
  index = @station_at_cursor() else return
  @change((edit layout) => layout.toggle_bolts(index))
}

pub fn App.ask_for_floor_size(edit self) {
  @typed = "{@plan.layout.aisles.columns} x {@plan.layout.aisles.rows}"
  @dialog = :floor_size
}

pub fn App.resize_floor(edit self) {
  extents = @typed.lower_ascii().split('x').map(part => Extent.of(try part.trim().to_int()))
  [some(columns), some(rows)] =
    extents else return @notice.add("Type two numbers from 1 to {max_extent}, as in 60 x 40.")

  @dialog = none
  @change((edit layout) => layout.resize(columns, rows))
}

pub fn App.suggest_swaps(edit self) {
  @dialog = none
  if @plan.travel.total is :incomplete {
    return @notice.add("Swaps can't be weighed until the layout is complete.")
  }

  swaps = suggest(@plan.layout.value, @plan.mix.value)
  if swaps.is_empty() { return @notice.add("No swap would shorten the travel.") }
  (@dialog, @selected) = (:swaps(Frozen.of(swaps)), 0)
}

// The other suggestions were for the layout as it was, so they're worked out again.
pub fn App.take_swap(edit self, swap: Swap) {
  @adopt(swap.layout)
  @notice = "Swapped {@swap_title(swap)}. "
  @suggest_swaps()
}

pub fn App.swap_title(self, swap: Swap) -> Text {
  "{@plan.layout.stations[swap.first].name} and {@plan.layout.stations[swap.second].name}"
}

// Records that the layout on the screen is the one that's saved under this name.
pub fn App.mark_saved_as(edit self, name: Str) {
  (products, total) = (@plan.travel.products, @plan.travel.total)
  saved = Saved { name, layout: @plan.layout }
  @origin = :held(Frozen.of(Scored { saved, products, total }))
}

// Brings the origin up to date with a look at the folder.
pub fn App.update_origin(edit self, contents: Contents) {
  claim identical(@plan, old @plan)
  claim if @origin is :held(scored) {
    holds(contents, scored.saved.name, scored.saved.layout.value)
  }

  claim if old @origin is :held(Scored { saved: last, .. }) | :in_doubt(last)
      and holds(contents, last.name, @plan.layout.value) {
    not @is_unsaved()
  }

  last = @origin.saved() else return
  match contents {
    :unreadable => @origin = :in_doubt(last)
    :layouts(layouts) => if layouts.has(Saved { name: last.name, layout: @plan.layout }) {
      @mark_saved_as(last.name)
    } else if not layouts.has(last) {
      @origin = :nowhere
    }
  }
}

spec fn holds(contents: Contents, name: Str, floor: Layout) -> Bool {
  contents is :layouts(layouts)
    and layouts.any(held => held.name == name and held.layout.value == floor)
}

// Opens the comparison of what the folder holds, unless nothing is saved.
pub fn App.show_saved(edit self, take layouts: List<Scored>) {
  @update_origin(:layouts(layouts.map(scored => scored.saved)))
  @dialog = if layouts.is_empty() { none } else { :compare(Frozen.of(layouts)) }
}

// This goes by the last look at the folder. Before dropping the floor, take another.
pub fn App.is_unsaved(self) -> Bool {
  if @origin is :held(scored) { return scored.saved.layout != @plan.layout }
  @plan.layout.value != empty_floor()
}

pub fn App.ask_to_save(edit self) {
  @typed = @origin.saved()?.name else ""
  @dialog = :save
}

pub spec fn is_safe_to_drop(floor: Layout, contents: Contents) -> Bool {
  floor == empty_floor()
    or (contents is :layouts(layouts) and layouts.any(held => held.layout.value == floor))
}

// Whether this layout would take the place of an unsaved floor that differs from it.
fn App.is_dropped_by_opening(self, saved: Saved) -> Bool {
  @is_unsaved() and saved.layout != @plan.layout
}

// Only the layout on the screen is asked about at a quit, or rescued after a signal. So the planner
// has to agree before an unsaved one leaves the screen.
pub fn App.ask_to_open(edit self, saved: Saved, contents: Contents) {
  // Without a question, the floor only leaves the screen if it's in the folder, or is empty.
  claim @plan.layout == old @plan.layout or is_safe_to_drop(old @plan.layout.value, contents)

  @update_origin(contents)
  if @is_dropped_by_opening(saved) { @dialog = :open(saved) } else { @open(saved, contents) }
}

// Opening is a change like any other, so undo brings back the layout that was on the screen.
// `saved` was listed earlier, so the folder may no longer hold it.
pub fn App.open(edit self, saved: Saved, contents: Contents) {
  undo_hint = if @is_dropped_by_opening(saved) {
    " Press u to get your unsaved layout back."
  } else {
    ""
  }

  @dialog = none
  @adopt(saved.layout.value)
  @mark_saved_as(saved.name)
  @update_origin(contents)
  @notice = "Opened {saved.name}.{undo_hint}"
}

// The baseline is measured again too, so that a change of mix isn't shown as a change of layout.
pub fn App.set_mix(edit self, take mix: Mix) {
  claim identical(@plan.mix.value, mix) and identical(@plan.layout, old @plan.layout)

  @put_back()
  if @origin is :held(before) {
    @origin = :held(Frozen.of(comparison.score(before.saved, mix)))
  }

  @plan = work_out(@plan.layout, Frozen.of(mix))
}
