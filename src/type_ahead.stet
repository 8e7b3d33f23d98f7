// Lets Ctrl-C and signals overtake the keys that were typed ahead. On a large floor a key takes
// seconds, so a held one leaves a queue of many minutes, which term_ui would finish first.
import screen_io { ScreenIo }
import tasks
import terminal
import extra/term_ui as ui
import extra/tui

// After each second of work, the program spends a moment reading what has been typed since.
const look_interval = 1s
const look_time = 50ms

// The keys before a Ctrl-C get this long, so that none is dropped unless the program is behind.
const time_to_catch_up = 1s

const chunk_bytes = 4096

// Like `ui.run`, but once the planner has interrupted it, it drops the keys that are still waiting.
// Those that it has begun on are finished, so the state has all that the screen has shown.
pub fn run<S: Copy + Owned>(
  edit state: S,
  screen: terminal.Screen,
  options: ui.Options,
  view: concurrent fn(edit S, edit ui.ViewProvider),
) -> ui.Ending {
  with Typed = Backlog { next_look: Clock.monotonic() + look_interval } {
    ending = with ScreenIo = screen.io(), ScreenIo = BacklogFirst {} {
      ui.run(edit state, options, (edit draft, edit provider) => {
        with ui.View = edit provider {
          ui.intercept_keys(_ => {
            if not must_stop(screen) { return false }
            Typed.cut_short()
            ui.quit()
            true
          })
        }

        view(edit draft, edit provider)
      })
    }

    if Typed.was_cut_short() { :interrupted } else { ending }
  }
}

fn must_stop(screen: terminal.Screen) -> Bool {
  if Typed.take_look(Clock.monotonic()) {
    with ScreenIo = screen.io() {
      tasks.limit_waits(look_time, () => while read_terminal() is :bytes(_) {})
    }
  }

  // A signal only arrives when this task lets it in.
  not tasks.yield_now() or Typed.is_overdue(Clock.monotonic())
}

// Adds what the terminal sends next to the backlog.
fn read_terminal() -> ScreenIo.read {
  result = ScreenIo.read(chunk_bytes)
  if result is :bytes(bytes) { Typed.add(bytes, Clock.monotonic()) }
  if result is :closed { Typed.interrupt(Clock.monotonic()) }
  result
}

// Gives term_ui its input by way of the backlog.
type BacklogFirst {}

BacklogFirst is ScreenIo {
  forward size, palette, is_full_screen, hold, release, draw, write, wait_for_resize, suspend

  fn read(self, max_bytes: Size) -> ScreenIo.read {
    if Typed.is_empty() {
      started = Clock.monotonic()
      result = read_terminal()
      Typed.put_off_look(Clock.monotonic() - started)
      if result is not :bytes(_) { return result }
    }

    :bytes(Typed.take_bytes(max_bytes))
  }
}

shared port Typed = Backlog {
  add,
  interrupt,
  is_empty,
  take_bytes,
  take_look,
  put_off_look,
  is_overdue,
  cut_short,
  was_cut_short,
}

type Backlog {
  // What the terminal has sent, and term_ui hasn't had yet.
  unread: Deque<u8> = Deque(),
  // This tells a Ctrl-C that was pressed from one inside a paste.
  parser: tui.InputParser = tui.InputParser.new(chunk_bytes),
  // When Ctrl-C or the end of the input was first read.
  interrupted_at: MonotonicTime? = none,
  next_look: MonotonicTime,
  is_cut_short: Bool = false,
}

fn Backlog.add(edit self, bytes: [u8], now: MonotonicTime) {
  for byte in bytes { @unread.push_back(byte) }
  @parser.push(bytes)
  while @parser.next_without_alt() is some(event) {
    if event is :key(:char('c'), :ctrl) { @interrupt(now) }
  }
}

fn Backlog.interrupt(edit self, now: MonotonicTime) { @interrupted_at = @interrupted_at else now }

fn Backlog.is_empty(self) -> Bool { @unread.is_empty() }

fn Backlog.take_bytes(edit self, max_bytes: Size) -> List<u8> {
  var bytes = List<u8>()
  while bytes.size < max_bytes and @unread.pop_front() is some(byte) { bytes.push(byte) }
  bytes
}

// Whether it's time to read ahead. If so, the next interval begins.
fn Backlog.take_look(edit self, now: MonotonicTime) -> Bool {
  if now < @next_look { return false }
  @next_look = now + look_interval
  true
}

// Time that's spent waiting for a key isn't work.
fn Backlog.put_off_look(edit self, waited: Duration) { @next_look += waited }

fn Backlog.is_overdue(self, now: MonotonicTime) -> Bool {
  @interrupted_at is some(since) and now - since >= time_to_catch_up
}

fn Backlog.cut_short(edit self) { @is_cut_short = true }
fn Backlog.was_cut_short(self) -> Bool { @is_cut_short }
