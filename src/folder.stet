// The folder that holds a sheet and its plan.
import codec
import file_changes { Snapshot }
import io
import json { Json }
import sha256
import ./on_disk { Contents, OnDisk }
import ./plan
import ./sheet { Machines, NameTaken, Service, Sheet }

pub const sheet_file = "failover-sheet.json"
pub const plan_file = "outage-plan.txt"
pub const draft_file = "unsaved-sheet.json"

fn sheet_path(folder: Path) -> Path { "{folder}/{sheet_file}" }

fn plan_path(folder: Path) -> Path { "{folder}/{plan_file}" }

fn draft_path(folder: Path) -> Path { "{folder}/{draft_file}" }

const lock_wait = 5s

data SavedSheet { machines: Machines, services: List<Service> }

SavedSheet is Json { is_saved = true }

// `made_from` has the digests of the sheet's files that a save of it may replace without asking.
data SavedDraft { machines: Machines, services: List<Service>, made_from: List<Text> = [] }

SavedDraft is Json { is_saved = true }

fn digest(contents: [u8]) -> Text { codec.hex(sha256.sha256(contents)) }

// The changes that an interrupted run left, and the file's contents as this run found them.
data Draft { sheet: Frozen<Sheet>, made_from: List<Text>, contents: Contents }

pub type Folder {
  pub readonly path: Path,
  on_disk: OnDisk,
  // Whether the plan's file is the plan for the saved sheet.
  pub readonly has_plan: Bool,
  draft: Draft?,
}

pub data Damaged { file: Text, why: Text }

// Someone else has changed the sheet's file since this run, or the one that left its draft, read
// it.
pub data ChangedElsewhere {}

pub fn encode(sheet: Sheet) -> Text {
  json.pretty(json.encode(SavedSheet { machines: sheet.machines, services: sheet.services })) + "\n"
}

fn decode(contents: [u8]) -> Sheet {
  reading(sheet_file, () => {
    SavedSheet { machines, services } = json.decode_saved<SavedSheet>(contents)
    Sheet.of(machines, services)
  })
}

fn decode_draft(contents: Contents) -> Draft {
  reading(draft_file, () => {
    SavedDraft { machines, services, made_from } = json.decode_saved<SavedDraft>(contents)
    Draft { sheet: Frozen.of(Sheet.of(machines, services)), made_from, contents }
  })
}

fn reading<T>(file: Str, parse: fn() -> T fails json.Error | NameTaken) -> T {
  parse() catch e {
    why = match e {
      json.Error(problem) => "{problem}"
      NameTaken(taken) => "{taken}"
    }

    fail Damaged { file, why }
  }
}

fn read_if_there(path: Path) -> Contents? {
  contents = io.read(path) catch io.Error { reason: :missing, .. } { return none }
  Frozen.of(contents)
}

// A folder that's missing, or has no sheet, starts a new one. Nothing is written until a save.
pub fn Folder.open(path: Path) -> Folder {
  seen = read_if_there(sheet_path(path))
  saved = if seen is some(contents) { decode(contents) } else { Sheet.new() }
  has_plan =
    read_if_there(plan_path(path)) is some(written) and written[..] == plan.text(saved).bytes
  draft = read_if_there(draft_path(path)).map(contents => decode_draft(contents))
  is_behind = draft is some(left) and seen is some(contents) and left.is_behind(saved, contents)
  var on_disk = OnDisk(saved, seen)
  if is_behind { on_disk.note_draft_is_behind() }
  Folder { path, on_disk, has_plan, draft }
}

// Whether the sheet has been saved since, with these contents, and without the draft's changes.
fn Draft.is_behind(self, saved: Sheet, contents: [u8]) -> Bool {
  drafted: read Sheet = @sheet
  drafted != saved and not @made_from.has(digest(contents))
}

// The sheet as this run last read or wrote it.
pub fn Folder.saved(self) -> read Sheet { @on_disk.sheet }

// No sheet does while the file is known to have changed, or a failed save has left it in doubt.
pub fn Folder.counts_as_saved(self, sheet: Sheet) -> Bool { @on_disk.counts_as_saved(sheet) }

// Each file is replaced whole. The sheet goes first, since the plan can be made again from it.
pub fn Folder.save(edit self, sheet: Sheet, overwrites: Bool = false) {
  claim before io.save(path, written, _) {
    (path == sheet_path(old @path) and written == encode(sheet).bytes)
      or (path == plan_path(old @path) and written == plan.text(sheet).bytes)
  }

  claim if succeeds {
    (any io.save(path, _, _) returned _ { path == sheet_path(old @path) })
      and (any io.save(path, _, _) returned _ { path == plan_path(old @path) })
      and io.save.calls.size == 2
      and io.save never failed
      and @counts_as_saved(sheet)
      and @has_plan
  }

  claim if fails { io.save.calls.size < 2 or not (io.save never failed) }
  claim if fails ChangedElsewhere(_) { io.save never called }
  claim never uses files except [
    files.read,
    io.make_folders,
    io.lock,
    io.save,
    Folder.discard_draft,
  ]

  io.make_folders(@path)
  _lock = io.lock("{@path}/", wait: lock_wait)  // Another run mustn't come between the two files.
  now = read_if_there(sheet_path(@path))
  @on_disk.note_found(now)
  if not overwrites and @on_disk.would_lose_work(now, sheet) { fail ChangedElsewhere {} }

  contents = Frozen.of(encode(sheet).into_bytes())
  io.save(sheet_path(@path), contents) catch e {
    if @may_have_replaced(now, e) { @on_disk.note_doubtful_write(contents) }
    fail e
  }

  @on_disk = OnDisk(sheet, contents)
  @has_plan = false

  io.save(plan_path(@path), plan.text(sheet))
  @has_plan = true

  // The save has worked whatever happens here. The end of the run tries again, and reports it.
  @discard_draft() catch io.Error(_) {}
}

// A write can fail after it has replaced the file, and one that timed out may do so yet.
fn Folder.may_have_replaced(self, before: Contents?, failure: io.Error) -> Bool {
  if failure.reason is :busy | :canceled { return true }
  after = read_if_there(sheet_path(@path)) catch _ { return true }
  after != before
}

pub fn Folder.recovered(self) -> Sheet? {
  sheet: read Sheet = (try @draft).sheet
  sheet
}

// Keeps changes that the user had no chance to save or discard. It fails rather than replace a
// draft that another run has left meanwhile.
pub fn Folder.keep_draft(self, sheet: Sheet) {
  claim before Snapshot.replace_if_unchanged(_, path, _, _) { path == draft_path(@path) }
  claim never uses files except [files.read, io.make_folders, Snapshot.replace_if_unchanged]

  io.make_folders(@path)
  found = if @draft is some(left) and io.exists(draft_path(@path)) {
    Snapshot { bytes: left.contents }
  } else {
    Snapshot { bytes: none }
  }

  // The next run goes on with these changes, so it may replace just what this one could have.
  made_from = @on_disk.replaceable.map(contents => digest(contents))
  draft = SavedDraft { machines: sheet.machines, services: sheet.services, made_from }
  found.replace_if_unchanged(draft_path(@path), json.pretty(json.encode(draft)) + "\n")
}

// Removes the draft that this run recovered, but not one that another run has left since.
pub fn Folder.discard_draft(edit self) {
  claim before Snapshot.remove_if_unchanged(_, path) { path == draft_path(old @path) }
  claim never uses files except [Snapshot.remove_if_unchanged]

  left = @draft else return
  Snapshot { bytes: left.contents }.remove_if_unchanged(
    draft_path(@path)
  ) catch io.Error { reason: :changed, .. } {}
  @draft = none
}
