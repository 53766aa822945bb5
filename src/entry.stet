// What can be typed into each column.
import ./cursor { Column }
import ./sheet { Copies, Importance, Preference, Service, machine_count }

pub table hint_for(column: Column) -> Str {
  :name          => "Enter renames it."
  :memory        => "Type an amount, such as 512M or 1.5G. A service needs that for each copy."
  :hardware      => "Enter lists what a machine has or a service needs, such as zigbee, gpu."
  :importance    => "Type 1 for critical, 2 high, 3 normal or 4 low. Higher rows start first."
  :copies        => "Type 1, 2 or 3. Two copies never share a machine."
  :majority      => "Type y if it's down with half or fewer of its copies, or else n."
  :preference(_) => "Type 1, 2 or 3 for its choice of machine, x for never, or 0. ● is a copy."
  :outcome(_)    => "In the grid, ● is a copy that runs, ○ one that's lost and + one restarted."
}

// Sets a cell that takes one key. Returns none if the key means nothing in that column.
pub fn with_key(service: Service, column: Column, key: Char) -> Service? {
  match column {
    :importance => Service { ..service, importance: try importance_for(key) }
    :copies => Service { ..service, copies: try Copies.of(try key.to_digit(10)) }
    :majority if key is 'y' | 'n' => Service { ..service, needs_majority: key == 'y' }
    :preference(slot) => {
      var changed = service
      changed.preferences[slot] = try preference_for(key)
      changed
    }
    else => none
  }
}

table importance_for(key: Char) -> Importance? {
  '1'  => :critical
  '2'  => :high
  '3'  => :normal
  '4'  => :low
  else => none
}

table preference_for(key: Char) -> Preference? {
  '1'        => :first
  '2'        => :second
  '3'        => :third
  '0' or '.' => :unranked
  'x'        => :forbidden
  else       => none
}

// Steps a cell that takes one key to its next value. Returns none for the other columns.
pub fn with_next(service: Service, column: Column) -> Service? {
  var changed = service
  match column {
    :importance =>
      changed.importance = Importance.all[(Int(service.importance) + 1) % Importance.all.size]
    :copies => changed.copies = service.copies % machine_count + 1
    :majority => changed.needs_majority = not service.needs_majority
    :preference(slot) => changed.preferences[slot] = next_preference(service.preferences[slot])
    :name | :memory | :hardware | :outcome(_) => return none
  }

  changed
}

table next_preference(preference: Preference) -> Preference {
  :unranked  => :first
  :first     => :second
  :second    => :third
  :third     => :forbidden
  :forbidden => :unranked
}
