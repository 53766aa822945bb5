// What a run knows of the sheet's file, which decides what counts as saved and when a save asks.
import ./sheet { Sheet }

pub type Contents = Frozen<List<u8>>

// Whether the file is still as this run last read or wrote it.
type Standing =
  | as_seen   // Nothing says otherwise.
  | changed   // The last save found that it wasn't. A later one may find it put back.
  | in_doubt  // A write that failed may have replaced it, and only one that works can settle that.

// A write that works replaces the whole of this.
pub type OnDisk {
  pub readonly sheet: Frozen<Sheet>,
  seen: Contents?,  // what `sheet` was read from or written as, or none if there was no file
  standing: Standing = :as_seen,
  // The contents that hold nobody else's work, so that a save may replace them without asking.
  // They're `seen`, unless this run's changes weren't made from it, and its own failed writes.
  pub readonly replaceable: List<Contents>,
}

// The file has just been read or written.
pub fn OnDisk.new(take sheet: Sheet, seen: Contents?) -> OnDisk {
  replaceable: List<Contents> = if seen is some(contents) { [contents] } else { [] }
  OnDisk { sheet: Frozen.of(sheet), seen, replaceable }
}

pub fn OnDisk.counts_as_saved(self, sheet: Sheet) -> Bool {
  saved: read Sheet = @sheet
  @standing is :as_seen and sheet == saved
}

// This run goes on from changes that were made from another sheet than the file's.
pub fn OnDisk.note_draft_is_behind(edit self) { @replaceable.clear() }

// A save has found the file like this.
pub fn OnDisk.note_found(edit self, now: Contents?) {
  if @standing is :in_doubt { return }
  @standing = if now == @seen { :as_seen } else { :changed }
}

// A write of these contents failed, but may have replaced the file.
pub fn OnDisk.note_doubtful_write(edit self, contents: Contents) {
  @standing = :in_doubt
  @replaceable.push(contents)
}

// Whether the file now holds someone else's work, which `sheet` wasn't made from. Writing back the
// very sheet that it holds loses nothing.
pub fn OnDisk.would_lose_work(self, now: Contents?, sheet: Sheet) -> Bool {
  contents = now else return false
  not @replaceable.has(contents) and not (now == @seen and @counts_as_saved(sheet))
}
