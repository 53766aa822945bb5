// The state of the interface, and what the user can do to it. It knows nothing about the screen.
import ./cursor { Cursor, Row, is_on_sheet }
import ./entry { Field }
import ./memory
import ./sheet { Name, NameTaken, Service, Sheet, is_put_among, machine_count }

// A message in place of the hint, until the next key.
pub type Notice = info(Text) | problem(Text)

// What a prompt asks for. A new service is asked for its name, and then for its memory.
pub type Subject = cell(Field) | new_name | new_memory(Name)

pub data Prompt { subject: Subject, title: Text, typed: Text = "", problem: Text? = none }

// It's asked before work is lost, and answered with one key.
pub type Question = quit_unsaved | overwrite | drop_recovered

pub type Dialog = prompt(Prompt) | question(Question)

pub type Page = grid | plan | help

// A save is refused if something else has changed the sheet's file.
pub type SaveResult = worked(message: Text) | failed(message: Text) | refused

// The sheet from just before an edit. `is_recovery` says that the edit brought back an interrupted
// run's changes.
data Version { sheet: Frozen<Sheet>, cursor: Cursor, is_recovery: Bool }

pub type App {
  pub readonly sheet: Sheet,
  pub readonly cursor: Cursor = Cursor {},
  pub readonly dialog: Dialog? = none,
  pub page: Page = :grid,
  pub notice: Notice? = none,
  history: List<Version> = [],
  // Whether recovered changes have come back, and no save has worked since.
  is_recovery_unsaved: Bool = false,
}
  claim is_on_sheet(@cursor.row, @sheet.services.size)
  // No command harms a service that the cursor isn't on, including commands that are added later.
  claim every pub method except [undo, drop_recovered, recover] {
    keeps_others(old @sheet.services, old @cursor.row, @sheet.services)
  }
  // Nor does one change a machine that the cursor isn't on.
  claim every pub method except [undo, drop_recovered, recover] {
    every slot in 0..machine_count {
      old @cursor.row == :machine(slot) or @sheet.machines[slot] == (old @sheet.machines)[slot]
    }
  }
  // Each change to the sheet can be undone, in one step.
  claim every pub method except [undo, drop_recovered] {
    if @sheet == old @sheet {
      @history == old @history
    } else {
      is_remembered(old @sheet, old @history, @history)
    }
  }
  // Only a recovery makes an undo ask, and only a save stops it from asking.
  claim every pub method except [recover] {
    every at in (old @history).size..@history.size { not @history[at].is_recovery }
  }
  claim every pub method except [recover, report_save] {
    @is_recovery_unsaved == old @is_recovery_unsaved
  }

// The services are as they were, unless one was added, or the one in `row` was changed or deleted.
spec fn keeps_others(before: [Service], row: Row, after: [Service]) -> Bool {
  after == before
    or (any added in after { is_put_among(after, added, before) })
    or (row is :service(at)
      and at < before.size
      and (after == before.without(at)
        or any changed in after { is_put_among(after, changed, before.without(at)) }))
}

spec fn is_remembered(sheet: Sheet, before: [Version], after: [Version]) -> Bool {
  after.size == before.size + 1
    and after[..before.size] == before
    and after[before.size].sheet == sheet
}

spec fn is_last_edit_unsaved_recovery(app: App) -> Bool {
  app.is_recovery_unsaved and app.history.last() is some(version) and version.is_recovery
}

// The sheet from just before the last edit is back, if there was one.
spec fn is_undone(before: App, after: App) -> Bool {
  if before.history.last() is some(version) {
    after.sheet == version.sheet and after.history == before.history[..before.history.size - 1]
  } else {
    after.sheet == before.sheet and after.history.is_empty()
  }
}

pub fn App.new(take sheet: Sheet) -> App { App { sheet } }

pub fn App.go_down(edit self, rows: i32) { @cursor = @cursor.down_by(rows, @sheet.services.size) }

pub fn App.go_right(edit self, steps: i32) { @cursor = @cursor.right_by(steps) }

// Every edit comes through here, so that each can be undone. If `row` is gone, the cursor goes to
// the last one.
fn App.change(edit self, take changed: Sheet, row: Row, is_recovery: Bool = false) {
  if changed == @sheet { return }

  @history.push(Version { sheet: Frozen.of(@sheet), cursor: @cursor, is_recovery })
  @cursor = Cursor { ..@cursor, row }.down_by(0, changed.services.size)
  @sheet = changed
}

// Puts back an interrupted run's changes, as one edit.
pub fn App.recover(edit self, take draft: Sheet) {
  claim if draft != old @sheet { is_last_edit_unsaved_recovery(self) }

  if draft == @sheet { return }

  @change(draft, @cursor.row, is_recovery: true)
  @is_recovery_unsaved = true
  @notice = :info("Your unsaved changes are back. Press s to save them, or u to drop them.")
}

// There's no redo, so it asks first if the last edit is changes that came back and aren't saved.
pub fn App.undo(edit self) {
  claim if is_last_edit_unsaved_recovery(old self) {
    @sheet == old @sheet and @history == old @history and @dialog == :question(:drop_recovered)
  } else {
    is_undone(old self, self)
  }

  if @is_recovery_unsaved and @history.last()?.is_recovery == true {
    @dialog = :question(:drop_recovered)
  } else {
    @step_back()
  }
}

// The answer yes to an undo's question.
pub fn App.drop_recovered(edit self) {
  claim is_undone(old self, self)

  @dialog = none
  @step_back()
}

fn App.step_back(edit self) {
  version = @history.pop() else {
    @notice = :problem("There's nothing to undo.")
    return
  }

  @sheet = version.sheet
  @cursor = version.cursor.down_by(0, @sheet.services.size)
}

// Tells the user how a save went, and closes any question that led to it.
pub fn App.report_save(edit self, save: SaveResult) {
  claim @is_recovery_unsaved == (old @is_recovery_unsaved and save is not :worked(_))

  @dialog = none
  match save {
    :worked(message) => {
      @notice = :info(message)
      @is_recovery_unsaved = false
    }
    :failed(message) => @notice = :problem(message)
    :refused => @dialog = :question(:overwrite)
  }
}

pub fn App.ask_before_quitting(edit self) { @dialog = :question(:quit_unsaved) }

// Closes a prompt or a question, and does nothing else.
pub fn App.cancel(edit self) { @dialog = none }

// The cursor follows the service, which its importance may have moved.
fn App.change_service(edit self, row: Size, service: Service) {
  changed = @sheet.with_service(row, service)
  @change(changed, :service(changed.row_of(service.name)))
}

// For a change that leaves the name alone.
fn App.set_cell(edit self, row: Size, service: Service) {
  @change_service(row, service) catch _ { panic("a name that hasn't changed can't clash") }
}

// Returns false if the key means nothing in this cell.
pub fn App.type_key(edit self, key: Char) -> Bool {
  if @cursor.cell() is :memory and entry.begins_amount(key) {
    @ask_for(:memory, "{key}")
    return true
  }

  :service(row) = @cursor.row else return false
  @set_cell(row, entry.with_key(@sheet.services[row], @cursor.cell(), key) else return false)
  true
}

// What Enter and Space do.
pub fn App.edit_cell(edit self) {
  if entry.field_of(@cursor.cell()) is some(field) { return @ask_for(field, none) }

  :service(row) = @cursor.row else return
  @set_cell(row, entry.with_next(@sheet.services[row], @cursor.cell()) else return)
}

// The prompt starts with what's in the cell, unless the user has begun to type over it.
fn App.ask_for(edit self, field: Field, begun: Text?) {
  (name, amount, hardware) = match @cursor.row {
    :machine(slot) =>
      (@sheet.machines[slot].name, @sheet.machines[slot].memory, @sheet.machines[slot].hardware)
    :service(row) =>
      (@sheet.services[row].name, @sheet.services[row].memory, @sheet.services[row].hardware)
  }

  (title, current) = match field {
    :name => ("New name for {name}", "{name}")
    :memory => (memory_title(name), memory.text(amount))
    :hardware => ("Hardware for {name}, with commas between", hardware.join(", "))
  }

  @dialog = :prompt(Prompt { subject: :cell(field), title, typed: begun else current })
}

fn memory_title(name: Str) -> Text { "Memory for {name}, such as 512M or 1.5G" }

pub fn App.add_service(edit self) {
  @dialog = :prompt(Prompt { subject: :new_name, title: "Name of the new service" })
}

// Keeps what the user has typed into the prompt so far.
pub fn App.set_typed(edit self, take typed: Text) {
  if edit @dialog is some(:prompt(open)) { open.typed = typed }
}

// If the answer is refused, the prompt stays open and says why.
pub fn App.submit(edit self) {
  some(:prompt(asked)) = copy @dialog else return
  @dialog = none
  @answer(asked.subject, asked.typed) catch e {
    problem = match e {
      entry.Problem(why) => "{why.message}"
      NameTaken(_) => "That name is taken."
    }

    @dialog = :prompt(Prompt { ..asked, problem })
  }
}

fn App.answer(edit self, subject: Subject, typed: Str) {
  match subject {
    :cell(field) => match @cursor.row {
      :machine(slot) => {
        machine = entry.machine_with(@sheet.machines[slot], field, typed)
        @change(@sheet.with_machine(slot, machine), @cursor.row)
      }
      :service(row) => @change_service(row, entry.service_with(@sheet.services[row], field, typed))
    }
    :new_name => {
      name = entry.parse_name(typed)
      if @sheet.has_service(name) { fail NameTaken { name } }
      @dialog = :prompt(Prompt { subject: :new_memory(name), title: memory_title(name) })
    }
    :new_memory(name) => {
      changed = @sheet.with_added(entry.new_service(name, typed))
      @change(changed, :service(changed.row_of(name)))
    }
  }
}

pub fn App.delete_service(edit self) {
  :service(row) = @cursor.row else {
    @notice = :problem("There are always three machines. Only a service can be deleted.")
    return
  }

  @notice = :info("Deleted {@sheet.services[row].name}. Press u to undo.")
  @change(@sheet.without(row), @cursor.row)
}

// Moves a service up or down among those of its importance, so that it starts earlier or later.
pub fn App.shift_service(edit self, rows: i32) {
  proved require rows == -1 or rows == 1

  :service(row) = @cursor.row else return
  changed = @sheet.with_swapped(row, row + rows) else {
    @notice = :problem("A service only changes places with one of the same importance.")
    return
  }

  @change(changed, :service(row + rows))
}
