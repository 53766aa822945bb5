// The folder that holds a sheet and its plan.
import codec
import file_changes { Snapshot }
import io
import json { Json }
import sha256
import ./plan
import ./sheet { Machines, NameTaken, Service, Sheet }

pub const sheet_file = "failover-sheet.json"
pub const plan_file = "outage-plan.txt"
pub const draft_file = "unsaved-sheet.json"

fn sheet_path(folder: Path) -> Path { "{folder}/{sheet_file}" }

fn plan_path(folder: Path) -> Path { "{folder}/{plan_file}" }

fn draft_path(folder: Path) -> Path { "{folder}/{draft_file}" }

const lock_wait = 5s

data SavedSheet { machines: Machines, services: List<Service> }

SavedSheet is Json { is_saved = true }

// `made_from` has the digests of the sheet's files that a save of it may replace without asking.
data SavedDraft { machines: Machines, services: List<Service>, made_from: List<Text> = [] }

SavedDraft is Json { is_saved = true }

fn digest(contents: [u8]) -> Text { codec.hex(sha256.sha256(contents)) }

pub type Folder {
  pub readonly path: Path,
  // The sheet's file as this run last read or wrote it, or none if it was missing.
  seen: Frozen<List<u8>?>,
  // What this run may have written there since, in saves that failed.
  unconfirmed: List<Frozen<List<u8>?>> = [],
  // Whether a save has found that the file is no longer `seen`.
  is_outdated: Bool = false,
  pub readonly saved: Frozen<Sheet>,
  // Whether the plan's file is the plan for `saved`.
  pub readonly has_plan: Bool,
  // The changes that an interrupted run left, as this run found them.
  draft: Frozen<List<u8>>?,
  // Whether those were made from another sheet than `seen`, and nothing has been saved since.
  is_draft_behind: Bool,
}

pub data Damaged { file: Text, why: Text }

// Someone else has changed the sheet's file since this run, or the one that left its draft, read
// it.
pub data ChangedElsewhere {}

pub fn encode(sheet: Sheet) -> Text {
  json.pretty(json.encode(SavedSheet { machines: sheet.machines, services: sheet.services })) + "\n"
}

fn decode(contents: [u8]) -> Sheet {
  reading(sheet_file, () => {
    SavedSheet { machines, services } = json.decode_saved<SavedSheet>(contents)
    Sheet.of(machines, services)
  })
}

data Draft { sheet: Sheet, made_from: List<Text> }

fn decode_draft(contents: [u8]) -> Draft {
  reading(draft_file, () => {
    SavedDraft { machines, services, made_from } = json.decode_saved<SavedDraft>(contents)
    Draft { sheet: Sheet.of(machines, services), made_from }
  })
}

fn reading<T>(file: Str, parse: fn() -> T fails json.Error | NameTaken) -> T {
  parse() catch e {
    why = match e {
      json.Error(problem) => "{problem}"
      NameTaken(taken) => "{taken}"
    }

    fail Damaged { file, why }
  }
}

fn read_if_there(path: Path) -> List<u8>? {
  io.read(path) catch io.Error { reason: :missing, .. } { none }
}

// A folder that's missing, or has no sheet, starts a new one. Nothing is written until a save.
pub fn Folder.open(path: Path) -> Folder {
  seen = read_if_there(sheet_path(path))
  saved = if seen is some(contents) { decode(contents) } else { Sheet.new() }
  has_plan = read_if_there(plan_path(path)) is some(written) and written == plan.text(saved).bytes
  draft = read_if_there(draft_path(path)).map(contents => Frozen.of(contents))
  is_draft_behind = draft is some(left) and is_behind(decode_draft(left), seen, saved)
  Folder { path, seen: Frozen.of(seen), saved: Frozen.of(saved), has_plan, draft, is_draft_behind }
}

fn is_behind(draft: Draft, seen: List<u8>?, saved: Sheet) -> Bool {
  draft.sheet != saved and seen is some(contents) and not draft.made_from.has(digest(contents))
}

pub fn Folder.holds(self, sheet: Sheet) -> Bool {
  saved: read Sheet = @saved
  @unconfirmed.is_empty() and not @is_outdated and sheet == saved
}

// Each file is replaced whole. The sheet goes first, since the plan can be made again from it.
pub fn Folder.save(edit self, sheet: Sheet, overwrites: Bool = false) {
  claim before io.save(path, written, _) {
    (path == sheet_path(old @path) and written == encode(sheet).bytes)
      or (path == plan_path(old @path) and written == plan.text(sheet).bytes)
  }

  claim if succeeds {
    (any io.save(path, _, _) returned _ { path == sheet_path(old @path) })
      and (any io.save(path, _, _) returned _ { path == plan_path(old @path) })
      and io.save.calls.size == 2
      and io.save never failed
      and @holds(sheet)
      and @has_plan
  }

  claim if fails { io.save.calls.size < 2 or not (io.save never failed) }
  claim if fails ChangedElsewhere(_) { io.save never called }
  claim never uses files except [
    files.read,
    io.make_folders,
    io.lock,
    io.save,
    Folder.discard_draft,
  ]

  io.make_folders(@path)
  _lock = io.lock("{@path}/", wait: lock_wait)  // Another run mustn't come between the two files.
  now = read_if_there(sheet_path(@path))
  @is_outdated = Frozen.of(now) != @seen
  if not overwrites and @would_lose_work(now, sheet) { fail ChangedElsewhere {} }

  contents = encode(sheet).into_bytes()
  io.save(sheet_path(@path), contents) catch e {
    if @may_have_replaced(now, e) { @unconfirmed.push(Frozen.of(some(contents))) }
    fail e
  }

  @seen = Frozen.of(some(contents))
  @unconfirmed.clear()
  @is_outdated = false
  @is_draft_behind = false
  @saved = Frozen.of(sheet)
  @has_plan = false

  io.save(plan_path(@path), plan.text(sheet))
  @has_plan = true

  // The save has worked whatever happens here. The end of the run tries again, and reports it.
  @discard_draft() catch io.Error(_) {}
}

// Whether the sheet's file now holds someone else's work, which `sheet` wasn't made from.
fn Folder.would_lose_work(self, now: List<u8>?, sheet: Sheet) -> Bool {
  if now is none or @unconfirmed.has(Frozen.of(now)) { return false }
  Frozen.of(now) != @seen or (@is_draft_behind and not @holds(sheet))
}

// A write can fail after it has replaced the file, and one that timed out may do so yet.
fn Folder.may_have_replaced(self, before: List<u8>?, failure: io.Error) -> Bool {
  if failure.reason is :busy | :canceled { return true }
  after = read_if_there(sheet_path(@path)) catch _ { return true }
  after != before
}

pub fn Folder.recovered(self) -> Sheet? { decode_draft(try @draft).sheet }

// Keeps changes that the user had no chance to save or discard. It fails rather than replace a
// draft that another run has left meanwhile.
pub fn Folder.keep_draft(self, sheet: Sheet) {
  claim before Snapshot.replace_if_unchanged(_, path, _, _) { path == draft_path(@path) }
  claim never uses files except [files.read, io.make_folders, Snapshot.replace_if_unchanged]

  io.make_folders(@path)
  found = if @draft is some(contents) and io.exists(draft_path(@path)) {
    Snapshot { bytes: contents }
  } else {
    Snapshot { bytes: none }
  }

  known = if @is_draft_behind { @unconfirmed } else { [@seen] + @unconfirmed }
  made_from = known.filter_map(file => file.map(contents => digest(contents)))
  draft = SavedDraft { machines: sheet.machines, services: sheet.services, made_from }
  found.replace_if_unchanged(draft_path(@path), json.pretty(json.encode(draft)) + "\n")
}

// Removes the draft that this run recovered, but not one that another run has left since.
pub fn Folder.discard_draft(edit self) {
  claim before Snapshot.remove_if_unchanged(_, path) { path == draft_path(old @path) }
  claim never uses files except [Snapshot.remove_if_unchanged]

  contents = @draft else return
  Snapshot { bytes: contents }.remove_if_unchanged(
    draft_path(@path)
  ) catch io.Error { reason: :changed, .. } {}
  @draft = none
}
