import system { FakeDisk }
import ./desk { Desk, clear, end, escape, page_down }
import ./household { household }
import ./sheet { Machine, Preference, Service, Sheet, Slot, all_slots, per_machine }

with Fs, Disk, FileInfo, FileControl = FakeDisk.new()

test "the grid fits in 80 columns" {
  var desk = Desk(household())
  expect desk.screen().lines()[..16].join("\n") == """
    Failover sheet (changes not saved)                     │ Free if this is lost
    Machine     Memory Hardware                            │ none  A nuc B pi  C nas
    A nuc           8G gpu                                 │ 1.5G  off   1.5G  1.5G
    B pi            2G zigbee                              │ 256M  256M  off   256M
    C nas           4G disks                               │ 2G    0M    1.75G off
                                                │ Prefers  │ If this is lost
    Service     Memory Hardware Imp. # Maj Stop │ A  B  C  │ none  A nuc B pi  C nas
    dns           256M          crit 2 no  no   │ 2● 1● 3  │ ok    → nas → nas ok
    etcd          512M          crit 3 yes no   │ ·● ·● ·● │ ok    2/3   2/3   2/3
    lights          1G zigbee   high 1 no  no   │ ·  ·● ·  │ ok    ok    DOWN  ok
    passwords     256M          high 1 no  no   │ 1● ·  2  │ ok    → nas ok    ok
    database        1G          high 2 yes no   │ 1● x  2● │ ok    DOWN  ok    DOWN
    backups       512M disks    norm 1 no  no   │ ·  ·  ·● │ ok    ok    ok    DOWN
    photos        1.5G          norm 1 no  no   │ 1● ·  2  │ ok    → nas ok    ok
    films           3G          low  1 no  no   │ 1● ·  ·  │ ok    DOWN  ok    ok
    Down                                        │          │ 0     2     1     2
    """
}

test "the cursor moves over machines, services and outages" {
  var desk = Desk(household())
  expect desk.cell() == "A nuc" and desk.cell("j") == "B pi" and desk.cell("l") == "2G"
  expect desk.cell("j".repeat(4)) == "1G" and desk.cell("h") == "lights"
  expect desk.cell(end) == "ok" and desk.cell("h") == "DOWN"
  expect desk.cell(page_down) == "ok" and desk.app.cursor.row == :service(7)
}

test "an outage's column shows in the grid where the copies go" {
  var desk = Desk(household())
  expect desk.at("dns").screen().contains("│ 2● 1● 3  │")
  expect desk.at("dns", :outcome(0)).screen().contains("│ 2○ 1● 3+ │")
}

test "a wide screen spells out names" {
  var desk = Desk(household(), (120, 24))
  expect desk.screen().contains("Importance Copies Majority May stop │ A nuc B pi  C nas │")
}

test "each heading is spelled out from the width at which it fits" {
  (columns, headings) = each(
    (84, "Imp. # Maj Stop │ A  B  C  │"),
    (85, "Imp. Copies Maj Stop │ A  B  C  │"),
    (93, "Importance Copies Maj Stop │ A  B  C  │"),
    (94, "Imp. Copies Maj Stop │ A nuc B pi  C nas │"),
    (108, "Importance Copies Maj Stop │ A nuc B pi  C nas │"),
    (109, "Importance Copies Majority May stop │ A nuc B pi  C nas │"),
  )
  var desk = Desk(household(), (columns, 24))
  expect desk.screen().contains(" Hardware {headings} none ")
}

test "a long sheet and a narrow screen scroll to the cursor" {
  services = List.filled_by(40, row => Service { name: "service{row}", memory: 1 })
  var desk = Desk(Sheet.of(household().machines, services), (50, 24))
  expect desk.cell(page_down.repeat(5)) == "service39"
  expect desk.screen().contains("to 40 of 40")
  expect desk.cell(end) == "ok"
}

test "the reasons for a stranded service are on the screen" {
  var desk = Desk(household())
  screen = desk.at("films", :outcome(0)).screen()
  expect screen.contains("── If nuc is lost ─") and screen.contains("""
    films is down, with nowhere to run.
      - nuc is unplugged
      - pi has only 2G in all, and it needs 3G
      - nas has 0M free at its turn, and it needs 3G
    """)
  expect desk.at("films", :outcome(1)).screen().contains("films stays on nuc.")
}

test "away from the outages' columns, a service's worst case is explained" {
  var desk = Desk(household())
  expect desk.at("dns").screen().contains("── On a normal day ─")
  screen = desk.at("lights").screen()
  expect screen.contains("── If pi is lost ─") and screen.contains("nuc has no zigbee")
}

test "a gap before a restart isn't a worst case, and is told of in its outage's column" {
  var desk = Desk(household())
  usual = desk.at("passwords").screen()
  expect usual.contains("── On a normal day ─") and usual.contains("\npasswords runs on nuc.\n")
  outage = desk.at("passwords", :outcome(0)).screen()
  expect outage.contains("\npasswords restarts on nas, and is down until then.\n")
}

test "a machine says what it runs, or what goes down with it" {
  var desk = Desk(household())
  expect desk.at("pi")
    .screen()
    .contains("pi has 256M free of 2G.\nIt runs dns 256M, etcd 512M, lights 1G.")
  expect desk.at("pi", :outcome(1)).screen().contains("1 service is down (lights).")
}

test "a preference is typed with one key, and the outages follow at once" {
  var desk = Desk(household())
  _ = desk.at("photos", :outcome(none)).screen()
  expect desk.row("photos") == "photos 1.5G norm 1 no no │ 1● · 2 │ ok → nas ok ok"
  _ = desk.at("photos", :preference(2)).press("x")
  expect desk.row("photos") == "photos 1.5G norm 1 no no │ 1● · x │ ok DOWN ok ok"
  _ = desk.press("1")
  _ = desk.at("photos", :preference(0)).press("0")
  expect desk.row("photos") == "photos 1.5G norm 1 no no │ · · 1● │ ok ok ok → nuc"
}

test "copies and a majority are typed, or stepped through" {
  var desk = Desk(household())
  expect desk.at("dns", :copies).cell("3") == "3"
    and desk.cell(" ") == "1"
    and desk.cell("\r") == "2"
  expect desk.cell(each("0", "4", "x")) == "2"
  expect desk.at("dns", :majority).cell("y") == "yes"
  expect desk.cell("n") == "no" and desk.cell(" ") == "yes"
  expect desk.at("dns", :preference(1)).cell(" ") == "2●"
}

test "May stop is typed or stepped through, listed in the plan, saved and undone" {
  var desk = Desk(household())
  expect desk.at("films", :may_stop).cell() == "no" and desk.cell("y") == "yes"
  expect desk.cell("n") == "no" and desk.cell(each("1", "x")) == "no" and desk.cell(" ") == "yes"
  expect desk.app.sheet.services.map(service => service.may_stop).find(true) == 7

  _ = desk.press("s")
  expect io.read_text("home/outage-plan.txt").contains("films: low, 1 copy of 3G, may stop, nuc")
  expect Folder.open("home").saved().services[7].may_stop
  expect desk.cell("u") == "no" and desk.app.sheet == household()
}

test "a service moves with its importance, and the cursor goes with it" {
  var desk = Desk(household())
  expect desk.at("films", :importance).cell("1") == "crit" and desk.app.cursor.row == :service(2)
  expect desk.names() == "dns etcd films lights passwords database backups photos"
  expect desk.cell(" ") == "high"
}

test "a service goes to the top of a lower level, and to the bottom of a higher one" {
  var desk = Desk(household())
  expect desk.at("lights", :importance).cell("3") == "norm"
  expect desk.names() == "dns etcd passwords database lights backups photos films"
  expect desk.cell("4") == "low" and desk.names().ends_with("backups photos lights films")
  expect desk.cell("3") == "norm" and desk.names().ends_with("backups photos lights films")
  expect desk.cell("2") == "high" and desk.names().contains("passwords database lights backups")
}

test "brackets reorder services of the same importance" {
  var desk = Desk(household())
  expect desk.at("dns").cell("]") == "dns" and desk.names().starts_with("etcd dns lights")
  expect desk.press("]").contains("same importance") and desk.names().starts_with("etcd dns lights")
  expect not desk.press("[").contains("same importance") and desk.app.sheet == household()
}

test "services are deleted, and each edit is undone in turn" {
  var desk = Desk(household())
  expect desk.press("d").contains("always three machines")
  _ = desk.at("films", :importance).press("1")
  expect desk.at("photos", :importance).press("d").contains("Deleted photos.")
  expect desk.press("ddddddd").contains("No services yet") and desk.app.cursor.row == :machine(2)
  expect desk.cell("uuuuuuuuu") == "low" and desk.app.sheet == household()
  expect desk.press("u").contains("nothing to undo")
}

test "a service is added by its name and its memory" {
  var desk = Desk(Sheet.new())
  expect desk.press("a quad9 dns \r").contains("Memory for quad9 dns")
  expect desk.cell("1.5g\r") == "quad9 dns"
  expect desk.app.sheet.services == [Service { name: "quad9 dns", memory: 1536 }]
  expect desk.press("u").contains("No services yet")
}

test "a bad answer is refused with a reason, and Esc leaves the sheet alone" {
  var desk = Desk(household())
  expect desk.press("a\r").contains("Type a name.")
  expect desk.press("DNS\r").contains("That name is taken.")
  expect desk.press("2\rlots\r").contains("Type an amount of 1M or more")
  expect not desk.press(escape).contains("Esc cancels")
  expect desk.press("\r{clear}pi\r").contains("That name is taken.")
  expect desk.cell(escape) == "A nuc" and desk.app.sheet == household()
}

test "names, memory and hardware are edited in place" {
  var desk = Desk(household())
  expect desk.cell("\r2\r") == "A nuc2" and desk.at("nuc2", :memory).cell("16G\r") == "16G"
  expect desk.at("nuc2", :hardware).cell("\r, Zigbee,, GPU \r") == "gpu, Zigbee"
  expect desk.app.sheet.machines[0].hardware == ["gpu", "Zigbee"]
  expect desk.at("lights", :hardware).cell("\r{clear}\r") == ""
  expect desk.app.sheet.services[2].hardware == []
}

test "rounding never makes a service fit" {
  var desk = Desk(Sheet.new())
  _ = desk.at("one", :memory).press("1.2G\raweb\r1.2G\r")
  expect desk.app.sheet.machines[0].memory == 1228 and desk.app.sheet.services[0].memory == 1229

  // The same amount, typed over a service's cell and for every machine.
  expect desk.cell("1\r1.2G\r") == "1229M"
  for machine in ["three", "two"] { _ = desk.at(machine, :memory).press("1.2G\r") }
  expect desk.at("web", :memory).screen().contains("one has only 1228M in all, and it needs 1229M")
  expect desk.row("web").ends_with("│ DOWN DOWN DOWN DOWN")
}

test "an amount can begin with a point or a sign, typed straight on the cell" {
  var desk = Desk(household())
  expect desk.at("pi", :memory).cell(".5G\r") == "512M" and desk.row("lights").contains("│ DOWN ")
  expect desk.at("films", :memory).cell(".5G\r") == "512M"
  expect desk.row("films").starts_with("films 512M ")
  expect desk.cell("+2G\r") == "2G"
}

test "an amount that begins with a comma or a minus is refused" {
  var desk = Desk(household())
  screen = desk.at("pi", :memory).press("{each(",", "-")}5G\r")
  expect screen.contains("Type an amount of 1M or more")
  expect desk.app.dialog is some(:prompt(_)) and desk.app.sheet == household()
}

// Some keyboards have their own digits, points, commas and signs.
const amount_starts = "0123456789.,+-５．，。＋−–±½٫"

test "an amount typed straight on a cell is read or refused just as in the prompt" {
  set_time_limit(120s)
  typed = "{each(amount_starts.char_list())}{each("", "5G", ".25 gb", "-5")}\r"
  name = each("pi", "films")
  var direct = Desk(household()), prompted = Desk(household())
  expect direct.at(name, :memory).press(typed)
    == prompted.at(name, :memory).press("\r{clear}{typed}")
  expect direct.app.sheet == prompted.app.sheet
}

test "the commands still work on a memory cell" {
  var desk = Desk(household())
  _ = desk.at("dns", :memory).press("{each("hjkldups?[]".char_list())}")
  expect desk.app.dialog is not some(:prompt(_))
}

test "a point under Prefers clears the ranking" {
  var desk = Desk(household())
  expect desk.at("dns", :preference(2)).cell() == "3" and desk.cell(".") == "·"
}

table Stroke | keys: Str {
  up         | "k"
  down       | "j"
  last       | "\x1b[6~"
  left       | "h"
  right      | "l"
  far_right  | "lllll"
  enter      | "\r"
  escape     | "\x1b"
  one        | "1"
  three      | "3"
  cross      | "x"
  yes        | "y"
  add        | "a"
  add_whole  | "a名前\r3G\r"
  delete     | "d"
  undo       | "u"
  earlier    | "["
  plan       | "p"
  later      | "]"
}

test "whatever is typed on a screen of any size, undo gets back to the start" (
  strokes: List<Stroke>,
  columns: u8,
  rows: u8,
) {
  set_time_limit(120s)
  var desk = Desk(household(), (Int(columns) % 130, Int(rows) % 40))
  for stroke in strokes { _ = desk.frame(stroke.keys) }
  _ = desk.frame(escape)
  for _ in 0..2 * strokes.size { desk.app.undo() }
  expect desk.app.sheet == household()
}

test "the plan is read on the screen, where keys don't edit the sheet" {
  var desk = Desk(household())
  expect desk.at("dns").press("p").contains("If pi is lost: 1 service is down (lights).")
  expect desk.press("d{end}").contains("films: low, 1 copy of 3G")
  expect desk.cell(escape) == "dns" and desk.app.sheet == household()
}

test "all of the help fits on the screen" {
  var desk = Desk(household())
  screen = desk.press("?")
  for line in help.utf8_lossy().lines() { expect screen.contains(line) }
  expect desk.cell("?") == "A nuc"
}

test "s saves the plan that's on the screen, and the title says what isn't saved" {
  var desk = Desk(Sheet.new(), (100, 70))
  expect desk.screen().contains("(plan not saved)")
  expect desk.press("aweb\r9G\r").contains("(changes not saved)")
  screen = desk.press("s")
  expect screen.contains("(saved)") and screen.contains("and outage-plan.txt in home.")
  expect desk.press("p").starts_with(io.read_text("home/outage-plan.txt"))
  expect not desk.press("q").contains("Save your changes") and desk.session.has_quit()
}

type Strokes = List<Stroke> where it.size <= 20

test "whatever is typed but y or a save, undo gets back to recovered changes and stops there" (
  strokes: Strokes,
) {
  set_time_limit(120s)
  recovered = household().without(0)
  var desk = Desk(household(), (40, 12))
  desk.app.recover(recovered)
  for stroke in strokes {
    if stroke is not :yes { _ = desk.frame(stroke.keys) }
  }

  _ = desk.frame(escape)
  _ = desk.frame("u".repeat(2 * strokes.size + 1))
  expect desk.app.sheet == recovered
}

test "whatever is typed, s saves the plan that p shows, and the sheet comes back the same" (
  strokes: Strokes,
) {
  set_time_limit(120s)
  var desk = Desk(household())
  for stroke in strokes { _ = desk.frame(stroke.keys) }
  _ = desk.frame(escape)
  desk.session = ui.Session.new((200, 400))  // The whole plan fits, but this is slow to draw.
  expect desk.press("s").contains("(saved)")
  expect desk.press("p").starts_with(io.read_text("home/outage-plan.txt"))
  expect Folder.open("home").counts_as_saved(desk.app.sheet) and Folder.open("home").has_plan
}

test "quitting with changes asks first" {
  var desk = Desk(household())
  expect desk.press("q").contains("Save your changes first?")
  expect not desk.press(escape).contains("Save your changes") and not desk.session.has_quit()

  answer = each("y", "n")
  _ = desk.press("q{answer}")
  expect desk.session.has_quit()
    and Folder.open("home").counts_as_saved(household()) == (answer == "y")
}

test "a save that fails says so, and doesn't quit" {
  var desk = Desk(household())
  Fs.free_bytes = 0
  expect desk.press(each("s", "qy")).contains("Not saved: ") and not desk.session.has_quit()
}

test "a sheet that was saved from another window is overwritten only on request" {
  var first = Desk(household()), second = Desk(Sheet.new())
  _ = first.press("s")
  expect second.press("syy").contains("Something else has changed")
  expect Folder.open("home").counts_as_saved(household())
  expect second.press("o").contains("(saved)") and Folder.open("home").counts_as_saved(Sheet.new())
}

test "Alt with a key neither answers nor closes the question before an overwrite" {
  var first = Desk(household()), second = Desk(Sheet.new())
  _ = first.press("s")
  asked = second.press("s")
  expect second.press("\x1b{each("o", "s", "q", "\r")}") == asked
  expect Folder.open("home").counts_as_saved(household())
}

test "a sheet that's found to have been replaced no longer counts as saved" {
  var first = Desk(household())
  _ = first.press("s")
  var second = Desk(Sheet.new())
  _ = second.press("s")
  expect first.press("s").contains("Something else has changed")
  expect first.press(escape).contains("(changes not saved)")
  expect first.press("q").contains("Save your changes first?")
}

test "a small screen keeps the cursor's row and its name in sight" {
  var desk = Desk(household(), (60, each(8..17)))
  expect desk.at("database", :outcome(2)).cell() == "DOWN"
  expect desk.row("database").ends_with("│ ok DOWN ok DOWN")
}

test "a narrow screen doesn't cut an amount or the title into something else" {
  var desk = Desk(household(), (76, 24))
  expect desk.row("dns").starts_with("dns 256M ")
  _ = desk.press(end)
  expect not desk.row("dns").starts_with("dns 56M ")

  desk = Desk(household(), (63, 24))
  expect desk.press(end).starts_with("Failover sheet (changes not ")

  desk = Desk(household(), (66, 24))
  expect desk.screen().lines()[3].ends_with("│ 256M  25…")
}

test "a rule that the screen's edge cuts doesn't mark the cell before it as cut" {
  var desk = Desk(household(), (44, 24))
  expect desk.row("dns") == "dns 256M crit 2 no no"
  desk = Desk(household(), (34, 24))
  expect desk.at("dns", :preference(1)).screen().lines()[0] == "Failover sheet (changes not save…"
}

test "with a machine of 32G, all three outages still fit in 80 columns" {
  var desk = Desk(household())
  _ = desk.at("nuc", :memory).press("32G\r")
  expect desk.at("dns", :memory)
    .press("100\r")
    .lines()[2]
    .ends_with("│ 26268M off    26268M 26268M")
  expect desk.row("database").ends_with("│ ok DOWN ok DOWN")
}

test "an arrow isn't taken for a machine that's named like another's letter" {
  var desk = Desk(household())
  _ = desk.at("nuc").press("\r{clear}C\r")
  _ = desk.at("nas").press("\r{clear}cellar\r")
  expect desk.row("passwords").ends_with("│ ok → C … ok ok")
}

// The machines that a reader could take these words for: by name, by letter, or by both.
fn readings(words: Str, names: [Str]) -> List<Slot> {
  all_slots.filter(slot => {
    letter = ["A", "B", "C"][slot]
    [names[slot], letter, "{letter} {names[slot]}"].any(
      known => if words.strip_suffix("…") is some(start) {
        known.starts_with(start)
      } else {
        known.equals_no_case_ascii(words)
      }
    )
  })
}

test "whatever the machines are named, an arrow can only be read as the right one" {
  pool = ["a", "B", "C", "pi", "cellar"]
  names = per_machine(_ => pool[each(0..pool.size)][..])
  to = each(all_slots)
  from = (to + 1) % 3
  var preferences: [Preference; 3] = [:forbidden, :forbidden, :forbidden]
  preferences[from] = :first
  preferences[to] = :second
  sheet = Sheet.of(per_machine(slot => Machine { name: names[slot], memory: 1 }), [
    Service { name: "web", memory: 1, preferences },
  ]) catch _ {
    return
  }

  var desk = Desk(sheet, (each(80, 120), 16))
  arrow = desk.at("web", :outcome(from)).cell()
  expect readings(arrow.strip_prefix("→ ") else panic("it moves"), names) == [to]
}

test "a save that wrote both files says so, even if the old draft can't be removed" {
  Folder.open("home").keep_draft(household())
  var desk = Desk(household())
  io.remove("home/unsaved-sheet.json")
  io.make_folders("home/unsaved-sheet.json")
  expect desk.press("s").contains("Saved failover-sheet.json and outage-plan.txt")
}
