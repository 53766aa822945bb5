// These tests run the real main on a fake terminal. Time is simulated, so waiting takes no time.
import json
import sockets { FakeSignals }
import system { FakeDisk, FakeEnv, FakeLog, FakeStdin, FakeStdout }
import unix { FakeTerminal }
import ./desk { Desk, end, escape, home, keys_to }
import ./household { household }
import ./sheet { Service, Sheet }

with Env = FakeEnv { vars: Map(), arguments: ["home"] },
  Fs, Disk, FileInfo, FileControl = FakeDisk.new(),
  Log = FakeLog.new(),
  Signals = FakeSignals.new(),
  Stdin = FakeStdin { input: [], stays_open: true },
  Stdout, Console = FakeStdout.new(),
  Terminal = FakeTerminal.new()

test "q quits, and the terminal is put back" {
  // If the q were lost, the program would rightly keep running.
  run_as_written()
  Stdin.after(2s, "q")
  expect main() == 0 and Terminal.mode is :normal
  expect Stdout.out.contains("Machine")
}

test "Ctrl-C isn't a success" {
  run_as_written()
  Stdin.after(1s, "\x03")
  expect main() == 130
}

test "the terminal is put back after SIGTERM" {
  run_as_written()  // If the signal were lost, the program would rightly keep running.
  Signals.after(1s, :term)
  _ = main()
  expect Terminal.mode is :normal and Signals.exit_signal == :term
}

test "the program says so if there's no terminal" {
  Terminal.attached = false
  expect main() == 1 and Log.lines.any(line => line.contains("can't use the terminal"))
}

test "a sheet is typed in and saved, and is there the next time" {
  run_as_written()
  Stdin.after(1s, "awiki\r512\rsq")
  expect main() == 0 and io.read_text("home/outage-plan.txt").contains("wiki restarts on two")

  Stdin.after(1s, keys_to(Folder.open("home").saved(), "wiki", :copies) + "3qy")
  expect main() == 0 and io.read_text("home/outage-plan.txt").contains("wiki is up with 2 of 3")
}

test "a damaged sheet is reported, and left alone" {
  Fs.files["home/failover-sheet.json"] = copy `{"machines":[]}`.bytes
  Stdin.after(1s, "sq")
  expect main() == 1 and Fs.files["home/failover-sheet.json"] == `{"machines":[]}`
  expect Log.lines == [`failover: failover-sheet.json: "machines": has the wrong number of items`]
}

test "changes outlast Ctrl-C and a closed window, until they're saved or discarded" {
  run_as_written()
  Stdin.after(1s, "awiki\r512\r")
  if each(true, false) { Stdin.after(2s, "\x03") } else { Signals.after(2s, :hup) }
  _ = main()
  expect not io.exists("home/failover-sheet.json")

  (keys, is_kept) = each(("sq", true), ("qn", false), ("uyq", false))
  Stdin.after(1s, keys)
  expect main() == 0 and Stdout.out.contains("are back")
  expect not io.exists("home/unsaved-sheet.json")
  expect open("home").app.sheet.has_service("wiki") == is_kept
}

test "changes that can't be kept are printed" {
  run_as_written()
  Fs.free_bytes = 0
  Stdin.after(1s, "awiki\r512\r\x03")
  expect main() == 1 and Stdout.out.contains(`"name": "wiki"`)
}

fn to_lights() -> Text { keys_to(household(), "lights") }

// Runs the program on the example, with a pause before each piece of typing.
fn run_on_example(pieces: [Str]) -> u8 {
  run_as_written()
  (Terminal.columns, Terminal.rows) = (30, 8)  // A small screen is quicker to draw.
  io.make_folders("home")
  io.save("home/failover-sheet.json", encode(household()))
  for at, keys in pieces { Stdin.after(1s * (at + 1), keys) }
  main()
}

test "Alt-D, Alt-B, Alt-F and Alt-Backspace leave a prompt open, and Esc cancels it" {
  alt = each("\x1bd", "\x1bb", "\x1bf", "\x1b\x7f")
  expect run_on_example(["{to_lights()}\r{home}", alt, "nodes", escape, "q"]) == 0
  expect Folder.open("home").counts_as_saved(household())
  expect io.list_names("home") == ["failover-sheet.json"]
}

test "in a prompt, Alt moves by a word or deletes one" {
  (keys, name) = each(
    ("{home}\x1bd", "nodes"),
    ("\x1b\x7f", "nodes"),
    ("\x1bb", "nodeslights"),
    ("{home}\x1bf", "lightsnodes"),
  )
  expect run_on_example(["{to_lights()}\r", keys, "nodes\rs", "\x03"]) == 130
  expect Folder.open("home").saved().services[2].name == name
}

test "in the grid, Alt-D deletes nothing and Alt-Q doesn't quit" {
  expect run_on_example([to_lights(), each("\x1bd", "\x1bq"), "\x03"]) == 130
  expect io.list_names("home") == ["failover-sheet.json"]
}

// The keys that lead to each place, and those that only save wiki from there.
table Place | way_in: Str   | way_out: Str {
  grid      | "awik\r1\r"   | "\ri\rs"
  plan      | "awiki\r1\rp" | "dps"
  prompt    | "a"           | "wiki\r1\rs"
  quitting  | "awiki\r1\rq" | "y"
}

// A terminal sends Alt as an Esc before the key, or as a number in the key's sequence.
fn alt_keys() -> List<Text> {
  plain = List.filled_by(128, byte => "{Char(u8(byte))}") + ["é", "\x1b[A", "\x1b[F", "\x1b[3~"]
  plain.map(key => "\x1b{key}") + ["\x1b[1;3A", "\x1b[1;3C", "\x1b[5;3~", "\x1b[27;3u"]
}

test "wherever Alt is pressed with any key, it closes nothing and runs no command" {
  set_time_limit(120s)
  place = each(Place.all)
  _ = run_on_example([place.way_in, each(alt_keys()), place.way_out, "\x03"])
  expect Folder.open("home")
    .counts_as_saved(household().with_added(Service { name: "wiki", memory: 1 }))
}

test "wherever Alt is pressed with any key, it neither saves nor quits" {
  set_time_limit(120s)
  expect run_on_example([each(Place.all).way_in, each(alt_keys()), "\x03"]) == 130
  expect Folder.open("home").counts_as_saved(household()) and Stdin.scheduled.is_empty()
}

// Opens the folder as main does.
fn start(size: (Int, Int) = (80, 24)) -> Desk {
  State { app, folder } = open("home")
  Desk { app, folder, session: ui.Session.new(size) }
}

// Ends the run as main does.
fn finish(desk: Desk, ending: ui.Ending) {
  var state = State { app: desk.app, folder: desk.folder }
  close(edit state, ending)
}

// A run of the program that stays open while the test uses another.
type Window {
  desk: Desk,
  // What the sheet's file held when this run last had reason to look.
  found: Sheet,
  // The entry in `World.saves` that its sheet was edited from.
  base: Size,
}

// Each sheet that the file has held, as the test sees it, and which one the draft was edited from.
type World { saves: List<Sheet>, draft_base: Size = 0 }

fn World.on_disk(self) -> Sheet { @saves[@saves.size - 1] }

fn World.open_window(self) -> Window {
  desk = start((60, 12))
  base = if desk.app.sheet == @on_disk() { @saves.size - 1 } else { @draft_base }
  Window { desk, found: @on_disk(), base }
}

// Ctrl-C, and then the program is started again in the same window.
fn World.restart(edit self, edit window: Window) {
  has_changes = not window.desk.folder.counts_as_saved(window.desk.app.sheet)
  is_kept = {
    finish(window.desk, :interrupted)
    true
  } catch io.Error { reason: :changed, .. } {
    false  // The other window has left a draft, so this one's changes are printed.
  }

  if has_changes and is_kept { @draft_base = window.base }
  left = copy window.desk.app.sheet
  window = @open_window()
  if has_changes and is_kept { expect window.desk.app.sheet == left }
}

// A save has to ask if it would replace a sheet that this one wasn't made from, and mustn't if
// nobody has saved since.
fn World.save(edit self, edit window: Window, overwrites: Bool) {
  sheet = window.desk.app.sheet
  is_asked = window.desk.press("s").contains("Something else has changed")
  if @on_disk() != @saves[window.base] and @on_disk() != sheet { expect is_asked }
  if window.base == @saves.size - 1 { expect not is_asked }

  if is_asked {
    _ = window.desk.press(if overwrites { "o" } else { escape })
  }

  if overwrites or not is_asked {
    @saves.push(sheet)
    window.base = @saves.size - 1
  }

  window.found = @on_disk()
}

type Deed = add | undo | save | overwrite | restart
data Turn { is_second: Bool, deed: Deed }
type Turns = List<Turn> where it.size <= 24

test "two windows don't replace each other's work unasked, or call a sheet saved that isn't" (
  turns: Turns,
) {
  set_time_limit(120s)
  var first = Folder.open("home")
  first.save(Sheet.new())
  var world = World { saves: [Sheet.new()] }
  var windows = [world.open_window(), world.open_window()]
  for number, turn in turns {
    edit window = windows[if turn.is_second { 1 } else { 0 }]
    match turn.deed {
      :add => _ = window.desk.press("aweb{number}\r1\r")
      // The y only counts if it's asked about recovered changes.
      :undo => _ = window.desk.press("uy")
      :save | :overwrite => world.save(edit window, overwrites: turn.deed is :overwrite)
      :restart => world.restart(edit window)
    }

    expect Folder.open("home").counts_as_saved(world.on_disk())
    if window.desk.folder.counts_as_saved(window.desk.app.sheet) {
      expect window.desk.app.sheet == window.found
    }
  }
}

test "changes that come back don't replace a sheet that was saved without them, unasked" {
  run_as_written()
  Stdin.after(1s, "awiki\r512\r\x03")
  expect main() == 130

  other = Sheet.new().with_added(Service { name: "dns", memory: 1 })
  io.save("home/failover-sheet.json", encode(other))
  Stdin.after(1s, "s")
  Stdin.after(2s, "\x03")
  _ = main()
  expect Folder.open("home").counts_as_saved(other)
    and Stdout.out.contains("Something else has changed")
}

// Adds wiki to the example, presses Ctrl-C, and opens the folder again.
fn with_wiki_recovered() -> Desk {
  expect run_on_example(["awiki\r512\r\x03"]) == 130
  start()
}

const undo_question = "Drop the changes that came back?"

test "an undo asks before it drops changes that came back" {
  var desk = with_wiki_recovered()
  expect not desk.press("agames\r1G\ru").contains(undo_question) and not desk.has("games")

  asked = desk.press("u")
  expect asked.contains(undo_question) and desk.press("uuu") == asked
  expect desk.press("\x1b{each("y", "n")}") == asked  // with Alt
  expect not desk.press(each(escape, "n")).contains(undo_question) and desk.has("wiki")
  expect desk.press("uy").contains("(plan not saved)") and not desk.has("wiki")
  expect not desk.press("agames\r1G\ru").contains(undo_question) and not desk.has("games")
}

test "an undo of changes that came back doesn't ask once a save has worked" {
  var desk = with_wiki_recovered()
  screen = desk.press("su")
  expect not screen.contains(undo_question) and screen.contains("(changes not saved)")
  expect not desk.has("wiki")
}

test "an undo of changes that came back still asks after a save that failed or was refused" {
  var desk = with_wiki_recovered()
  if each(true, false) {
    Fs.free_bytes = 0
    expect desk.press("s").contains("Not saved: ")
  } else {
    io.save("home/failover-sheet.json", encode(Sheet.new()))
    expect desk.press("s").contains("Something else has changed")
    _ = desk.press(escape)
  }

  expect desk.press("u").contains(undo_question) and desk.has("wiki")
}

// The folder as the example has it, with both the sheet and its plan.
fn save_example() {
  var folder = Folder.open("home")
  folder.save(household())
}

test "changes from two interrupted runs come back as one edit, and dropping it leaves no draft" {
  run_as_written()
  save_example()
  for name in ["wiki", "games"] {
    Stdin.after(1s, "a{name}\r512\r\x03")
    expect main() == 130
  }

  var desk = start()
  expect desk.press("u").contains(undo_question) and desk.has("wiki") and desk.has("games")
  expect desk.press("y").contains("(saved)") and desk.app.sheet == household()
  _ = desk.press("q")
  expect desk.session.has_quit()
  finish(desk, :quit)
  expect not io.exists("home/unsaved-sheet.json")
}

test "a draft that matches the sheet brings nothing back, and quitting removes it" {
  save_example()
  io.copy_file("home/failover-sheet.json", "home/unsaved-sheet.json")
  var desk = start()
  expect not desk.screen().contains("are back") and desk.screen().contains("(saved)")
  undone = desk.press("u")
  expect not undone.contains(undo_question) and undone.contains("There's nothing to undo.")
  _ = desk.press("q")
  expect desk.session.has_quit()
  finish(desk, :quit)
  expect not io.exists("home/unsaved-sheet.json")
}

test "an amount that's entered again in any form isn't an edit, unlike a new one" {
  save_example()
  var desk = start()
  expect desk.at("pi", :memory).cell("\r\r2048\r") == "2G" and desk.screen().contains("(saved)")
  expect desk.press("u").contains("There's nothing to undo.")
  expect desk.press("{each("2Gi", "1.0625G")}\r").contains("Type an amount of 1M or more")
  expect desk.cell(escape) == "2G" and desk.cell("1.50000G\r") == "1.5G"
  expect desk.screen().contains("(changes not saved)")
}

test "services that are reordered in the file open by importance, and then in the file's order" {
  save_example()
  sheet = household()
  io.save(
    "home/failover-sheet.json",
    `{"machines":`
      + json.encode(sheet.machines)
      + `,"services":`
      + json.encode(sheet.services.reversed())
      + "}",
  )
  var desk = start()
  expect desk.names() == "etcd dns database passwords lights photos backups films"
  expect desk.screen().contains("(plan not saved)")
}

const readme: [u8] = embed "../README.md"
const example_sheet: [u8] = embed "../example/failover-sheet.json"
const example_plan: [u8] = embed "../example/outage-plan.txt"

test "README.md's keys reach the screen that it shows, and save the example's plan" {
  io.make_folders("home")
  io.save("home/failover-sheet.json", example_sheet)
  var desk = start()
  shown = readme.utf8_lossy().split_text("```\n").list()[1]
  expect desk.press("j".repeat(7) + end + "hh").starts_with(shown)
  _ = desk.press("sq")
  expect desk.session.has_quit() and io.read("home/outage-plan.txt") == example_plan
}
