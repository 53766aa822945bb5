import sim { FaultKind }
import system { FakeDisk }
import tasks
import ./household { household }

with Fs, Disk, FileInfo, FileControl = FakeDisk.new()

const example_sheet: [u8] = embed "../example/failover-sheet.json"

fn saved_household() -> Folder {
  var folder = Folder.open("home")
  folder.save(household())
  folder
}

test "the example is the household's sheet" { expect decode(example_sheet) == household() }

test "a new folder has a new sheet, and isn't made until it's saved" {
  expect Folder.open("home").counts_as_saved(Sheet.new()) and not io.exists("home")

  _ = saved_household()
  reopened = Folder.open("home")
  expect reopened.counts_as_saved(household()) and reopened.has_plan
  expect io.read_text("home/outage-plan.txt") == plan.text(household())
}

test "any sheet reads back as it was saved" (machines: Machines, services: List<Service>) {
  sheet = Sheet.of(machines, services) catch NameTaken(_) { return }
  expect decode(encode(sheet)) == sheet
}

test "a sheet or a draft from before May stop opens with it at no" {
  older = encode(household()).replace(`"may_stop": false,`, "")
  expect not older.contains("may_stop")
  expect decode(older) == household()
  io.make_folders("home")
  io.save("home/unsaved-sheet.json", older)
  expect Folder.open("home").recovered() == household()
  expect household().services.all(service => not service.may_stop)
}

test "a sheet that's been edited into something impossible is refused" {
  (from, to) = each(
    (`"copies": 3`, `"copies": 4`),
    (`"memory_mb": 256`, `"memory_mb": 0`),
    (`"etcd"`, `"DNS"`),
    (`"etcd"`, `"et\ncd"`),
    (`"copies"`, `"copys"`),
    (`"high"`, `"urgent"`),
    ("]", ""),
  )
  expect decode(encode(household()).replace(from, to)) fails Damaged { .. }
}

test "a save doesn't overwrite someone else's, unless it's told to" {
  var mine = Folder.open("home")
  _ = saved_household()
  expect mine.save(Sheet.new()) fails ChangedElsewhere {}
  expect Folder.open("home").counts_as_saved(household())

  mine.save(Sheet.new(), overwrites: true)
  expect Folder.open("home").counts_as_saved(Sheet.new())
}

type Ending = saved | refused | disk_failed

// Two runs that opened the same sheet each delete another row, and save at the same time.
fn race(opened: Folder) -> List<Ending> {
  rows: List<Size> = [0, 1]
  tasks.map(rows, row => {
    var folder = copy opened
    folder.save(household().without(row)) catch e {
      return if e is ChangedElsewhere(_) { Ending.refused } else { Ending.disk_failed }
    }

    Ending.saved
  })
}

test "of two runs that save at once, one wins and the other is refused" {
  endings = race(saved_household())
  expect endings == [:saved, :refused] or endings == [:refused, :saved]
}

// The sheet is whole, and no save is lost.
fn check_race_under(faults: [FaultKind]) {
  opened = saved_household()
  endings = simulate(only: faults, () => race(opened))
  reopened = Folder.open("home")
  expect endings != [:saved, :saved]
  if endings.find(:saved) is some(winner) {
    expect reopened.has_plan and reopened.counts_as_saved(household().without(winner))
  } else {
    expect endings.has(:disk_failed)
    expect [household(), household().without(0), household().without(1)].any(
      sheet => reopened.counts_as_saved(sheet)
    )
  }
}

// The other kinds need a network or a scene. Power cuts have a test of their own below.
const disk_faults: List<FaultKind> = [
  :lost_request,
  :lost_reply,
  :late_request,
  :slow,
  :outage,
  :error,
  :cut_short,
]

// A simulation's runs are limited, but with one kind at a time they reach every single fault.
test "two saves at once survive each single fault of the disk" {
  set_time_limit(120s)
  check_race_under([each(disk_faults)])
}

test "two saves at once survive faults of several kinds together" {
  check_race_under(FaultKind.all)
}

// Returns whether the save worked.
fn tries_to_save(edit folder: Folder, sheet: Sheet) -> Bool {
  folder.save(sheet) catch io.Error(_) { return false }
  true
}

test "whatever fails in a save, the run doesn't take the wrong sheet or plan for saved" {
  set_time_limit(120s)
  var folder = saved_household()
  changed = household().without(0)
  is_saved = simulate(only: [each(disk_faults)], () => tries_to_save(edit folder, changed))
  reopened = Folder.open("home")
  expect reopened.counts_as_saved(changed)
    or (not is_saved and reopened.counts_as_saved(household()))

  // The user may undo the edit. If that sheet counts as saved, they can quit without being asked.
  for sheet in [changed, household()] {
    if folder.counts_as_saved(sheet) {
      expect reopened.counts_as_saved(sheet) and (reopened.has_plan or not folder.has_plan)
    }
  }
}

test "whatever fails in a save, the next one works, and blames nobody else" {
  set_time_limit(120s)
  var folder = saved_household()
  _ = simulate(only: [each(disk_faults)], () => tries_to_save(edit folder, household().without(0)))
  next = household().without(1)
  expect folder.save(next) succeeds
  expect folder.counts_as_saved(next)
    and Folder.open("home").counts_as_saved(next)
    and Folder.open("home").has_plan
}

test "a save that fails after replacing the sheet leaves it in doubt, until the next save" {
  var folder = saved_household()
  changed = household().without(0)
  is_saved = simulate(
    replay: "error(Disk.close, 2, failed(other))",
    () => tries_to_save(edit folder, changed),
  )
  expect not is_saved and Folder.open("home").counts_as_saved(changed)
  expect not folder.counts_as_saved(household()) and not folder.counts_as_saved(changed)

  if each(true, false) {
    folder.save(household())
    expect folder.counts_as_saved(household()) and Folder.open("home").counts_as_saved(household())
  } else {
    var other = Folder.open("home")
    other.save(Sheet.new())
    expect folder.save(changed) fails ChangedElsewhere {}
  }
}

test "a sheet that's found changed counts as saved again once a save finds it put back" {
  var folder = saved_household()
  io.save(sheet_path("home"), encode(Sheet.new()))
  expect folder.save(household()) fails ChangedElsewhere {}
  expect not folder.counts_as_saved(household())

  io.save(sheet_path("home"), encode(household()))
  Fs.free_bytes = 0
  expect folder.save(household().without(0)) fails io.Error { reason: :full, .. }
  expect folder.counts_as_saved(household())
}

test "a full disk leaves the old files, and the save can be tried again" {
  var folder = saved_household()
  room = Fs.free_bytes
  Fs.free_bytes = 0
  expect folder.save(Sheet.new()) fails io.Error { reason: :full, .. }
  expect folder.counts_as_saved(household()) and Folder.open("home").counts_as_saved(household())

  Fs.free_bytes = room
  folder.save(Sheet.new())
  expect Folder.open("home").has_plan
}

test "a power cut leaves the old sheet or the new one, and a plan that's behind is noticed" {
  var folder = saved_household()
  changed = household().without(0)
  Disk.power_loss_after = each(0..16)
  is_saved = {
    folder.save(changed)
    true
  } catch io.Error(_) {
    false
  }

  Disk.restart(each(0..10))

  reopened = Folder.open("home")
  expect reopened.counts_as_saved(changed)
    or (not is_saved and reopened.counts_as_saved(household()))
  written = io.read_text("home/outage-plan.txt")
  expect written == plan.text(changed) or (not is_saved and written == plan.text(household()))
  expect reopened.has_plan == (written == plan.text(reopened.saved()))
}

test "a run neither replaces nor removes a draft that another has left" {
  Folder.open("home").keep_draft(Sheet.new())
  var late = Folder.open("home")
  Folder.open("home").keep_draft(household())

  expect late.keep_draft(household().without(0)) fails io.Error { reason: :changed, .. }
  late.discard_draft()
  expect Folder.open("home").recovered() == household()
}

test "two runs may both have recovered a draft" {
  Folder.open("home").keep_draft(Sheet.new())
  var first = Folder.open("home"), second = Folder.open("home")
  first.discard_draft()
  second.keep_draft(household())
  expect Folder.open("home").recovered() == household()

  io.remove("home/unsaved-sheet.json")
  expect second.discard_draft() succeeds
}

test "a draft asks about a sheet that it wasn't made from, and only then" {
  saved_household().keep_draft(household().without(0))
  change = each("none", "sheet", "draft")
  if change == "sheet" { io.save(sheet_path("home"), encode(household().without(1))) }

  // Earlier versions wrote a draft just like a sheet.
  if change == "draft" {
    io.save("home/unsaved-sheet.json", encode(household().without(0)))
  }

  var folder = Folder.open("home")
  expect folder.recovered() == household().without(0)
  if change == "none" {
    expect folder.save(household().without(0)) succeeds
  } else {
    expect folder.save(household().without(0)) fails ChangedElsewhere {}
    expect folder.save(Folder.open("home").saved()) succeeds  // The user has undone the changes.
  }
}

test "a damaged draft is reported by its name" {
  saved_household().keep_draft(Sheet.new())
  io.save("home/unsaved-sheet.json", io.read_text("home/unsaved-sheet.json").replace("two", "one"))
  expect Folder.open("home") fails Damaged { file: "unsaved-sheet.json", .. }
}
