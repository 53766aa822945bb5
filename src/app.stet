// The state of the interface, and what the user can do to it. It knows nothing about the screen.
import ./cursor { Cursor, Row, is_on_sheet }
import ./entry { Field }
import ./memory
import ./sheet { Name, NameTaken, Service, Sheet, is_put_among, machine_count }

// A message in place of the hint, until the next key.
pub type Notice = info(Text) | problem(Text)

// A new service is asked for its name, and then for its memory.
pub type Question = cell(Field) | new_name | new_memory(Name)

pub data Prompt { question: Question, title: Text, typed: Text = "", problem: Text? = none }

pub type Page = grid | plan | help

// A yes-or-no question before work is lost.
pub type Confirmation = quit_unsaved | overwrite | drop_recovered

data Version { sheet: Frozen<Sheet>, cursor: Cursor }

pub type App {
  pub readonly sheet: Sheet,
  pub readonly cursor: Cursor = Cursor {},
  pub page: Page = :grid,
  pub notice: Notice? = none,
  pub prompt: Prompt? = none,
  pub confirming: Confirmation? = none,
  history: List<Version> = [],
  // The entry in `history` from just before recovered changes came back, until a save has worked.
  before_recovery: Size? = none,
}
  claim is_on_sheet(@cursor.row, @sheet.services.size)
  // No command harms a service that the cursor isn't on, including commands that are added later.
  claim every pub method except [undo, recover] {
    keeps_others(old @sheet.services, old @cursor.row, @sheet.services)
  }
  // Nor does one change a machine that the cursor isn't on.
  claim every pub method except [undo, recover] {
    every slot in 0..machine_count {
      old @cursor.row == :machine(slot) or @sheet.machines[slot] == (old @sheet.machines)[slot]
    }
  }
  // Each change to the sheet can be undone, in one step.
  claim every pub method except [undo] {
    if @sheet == old @sheet {
      @history == old @history
    } else {
      is_remembered(old @sheet, old @history, @history)
    }
  }
  // Recovered changes stay among the edits until they're saved, or an undo is told to drop them.
  claim if @before_recovery is some(at) { at < @history.size }
  claim every pub method except [undo, recover, mark_saved] {
    @before_recovery == old @before_recovery
  }

// The services are as they were, unless one was added, or the one in `row` was changed or deleted.
spec fn keeps_others(before: [Service], row: Row, after: [Service]) -> Bool {
  after == before
    or (any added in after { is_put_among(after, added, before) })
    or (row is :service(at)
      and at < before.size
      and (after == before.without(at)
        or any changed in after { is_put_among(after, changed, before.without(at)) }))
}

spec fn is_remembered(sheet: Sheet, before: [Version], after: [Version]) -> Bool {
  after.size == before.size + 1
    and after[..before.size] == before
    and after[before.size].sheet == sheet
}

pub fn App.new(take sheet: Sheet) -> App { App { sheet } }

pub fn App.go_down(edit self, rows: i32) { @cursor = @cursor.down_by(rows, @sheet.services.size) }

pub fn App.go_right(edit self, steps: i32) { @cursor = @cursor.right_by(steps) }

// Every edit comes through here, so that each can be undone. If `row` is gone, the cursor goes to
// the last one.
fn App.change(edit self, take changed: Sheet, row: Row) {
  if changed == @sheet { return }

  @history.push(Version { sheet: Frozen.of(@sheet), cursor: @cursor })
  @cursor = Cursor { ..@cursor, row }.down_by(0, changed.services.size)
  @sheet = changed
}

// Puts back an interrupted run's changes, as one edit.
pub fn App.recover(edit self, take draft: Sheet) {
  claim if draft != old @sheet { @before_recovery == (old @history).size }

  if draft == @sheet { return }

  at = @history.size
  @change(draft, @cursor.row)
  @before_recovery = at
  @notice = :info("Your unsaved changes are back. Press s to save them, or u to drop them.")
}

pub fn App.mark_saved(edit self) { @before_recovery = none }

// There's no redo, so it asks first if the last edit is changes that came back and aren't saved.
pub fn App.undo(edit self, drops_recovered: Bool = false) {
  claim drops_recovered or @before_recovery == old @before_recovery
  claim if old @before_recovery == (old @history).size - 1 and not drops_recovered {
    @sheet == old @sheet and @history == old @history and @confirming == :drop_recovered
  } else if (old @history).last() is some(version) {
    @sheet == version.sheet and @history == (old @history)[..(old @history).size - 1]
  } else {
    @sheet == old @sheet and @history.is_empty()
  }

  if @before_recovery == @history.size - 1 {
    if not drops_recovered {
      @confirming = :drop_recovered
      return
    }

    @before_recovery = none
  }

  version = @history.pop() else {
    @notice = :problem("There's nothing to undo.")
    return
  }

  @sheet = version.sheet
  @cursor = version.cursor.down_by(0, @sheet.services.size)
}

// The cursor follows the service, which its importance may have moved.
fn App.change_service(edit self, row: Size, service: Service) {
  changed = @sheet.with_service(row, service)
  @change(changed, :service(changed.row_of(service.name)))
}

// For a change that leaves the name alone.
fn App.set_cell(edit self, row: Size, service: Service) {
  @change_service(row, service) catch _ { panic("a name that hasn't changed can't clash") }
}

// Returns false if the key means nothing in this cell.
pub fn App.type_key(edit self, key: Char) -> Bool {
  if @cursor.cell() is :memory and entry.begins_amount(key) {
    @ask_for(:memory, "{key}")
    return true
  }

  :service(row) = @cursor.row else return false
  @set_cell(row, entry.with_key(@sheet.services[row], @cursor.cell(), key) else return false)
  true
}

// What Enter and Space do.
pub fn App.edit_cell(edit self) {
  if entry.field_of(@cursor.cell()) is some(field) { return @ask_for(field, none) }

  :service(row) = @cursor.row else return
  @set_cell(row, entry.with_next(@sheet.services[row], @cursor.cell()) else return)
}

// The prompt starts with what's in the cell, unless the user has begun to type over it.
fn App.ask_for(edit self, field: Field, begun: Text?) {
  (name, amount, hardware) = match @cursor.row {
    :machine(slot) =>
      (@sheet.machines[slot].name, @sheet.machines[slot].memory, @sheet.machines[slot].hardware)
    :service(row) =>
      (@sheet.services[row].name, @sheet.services[row].memory, @sheet.services[row].hardware)
  }

  (title, current) = match field {
    :name => ("New name for {name}", "{name}")
    :memory => ("Memory for {name}, such as 512M or 1.5G", memory.text(amount))
    :hardware => ("Hardware for {name}, with commas between", hardware.join(", "))
  }

  @prompt = Prompt { question: :cell(field), title, typed: begun else current }
}

pub fn App.add_service(edit self) {
  @prompt = Prompt { question: :new_name, title: "Name of the new service" }
}

// If the answer is refused, the prompt stays open and says why.
pub fn App.submit(edit self) {
  asked = @prompt.take() else return
  @answer(asked.question, asked.typed) catch e {
    problem = match e {
      entry.Problem(why) => "{why.message}"
      NameTaken(_) => "That name is taken."
    }

    @prompt = Prompt { ..asked, problem }
  }
}

fn App.answer(edit self, question: Question, typed: Str) {
  match question {
    :cell(field) => match @cursor.row {
      :machine(slot) => {
        machine = entry.machine_with(@sheet.machines[slot], field, typed)
        @change(@sheet.with_machine(slot, machine), @cursor.row)
      }
      :service(row) => @change_service(row, entry.service_with(@sheet.services[row], field, typed))
    }
    :new_name => {
      name = entry.parse_name(typed)
      if @sheet.has_service(name) { fail NameTaken { name } }
      @prompt = Prompt {
        question: :new_memory(name),
        title: "Memory for {name}, such as 512M or 1.5G",
      }
    }
    :new_memory(name) => {
      changed = @sheet.with_added(entry.new_service(name, typed))
      @change(changed, :service(changed.row_of(name)))
    }
  }
}

pub fn App.delete_service(edit self) {
  :service(row) = @cursor.row else {
    @notice = :problem("There are always three machines. Only a service can be deleted.")
    return
  }

  @notice = :info("Deleted {@sheet.services[row].name}. Press u to undo.")
  @change(@sheet.without(row), @cursor.row)
}

// Moves a service up or down among those of its importance, so that it starts earlier or later.
pub fn App.shift_service(edit self, rows: i32) {
  proved require rows == -1 or rows == 1

  :service(row) = @cursor.row else return
  changed = @sheet.with_swapped(row, row + rows) else {
    @notice = :problem("A service only changes places with one of the same importance.")
    return
  }

  @change(changed, :service(row + rows))
}
