// Builds the sheets of the owner's own cases, and reads what the loss of nuc does to them.
import ./desk { Desk }
import ./plan
import ./replay { Scenario, forecast }
import ./sheet { Importance, Machine, Name, Preference, Service, Sheet, Slot, all_slots }

pub const nuc = 0
pub const pi = 1
pub const nas = 2

// Amounts are in gigabytes.
pub fn cluster(
  take services: List<Service>,
  pi_has: Int = 4,
  nas_has: Int = 4,
  nuc_has: Int = 4,
) -> Sheet {
  machines = [
    Machine { name: "nuc", memory: 1024 * nuc_has },
    Machine { name: "pi", memory: 1024 * pi_has },
    Machine { name: "nas", memory: 1024 * nas_has },
  ]
  Sheet.of(machines, services)
}

// `on` is its first choice, and `never_on` has an x.
pub fn service(
  name: Name,
  importance: Importance,
  gigabytes: Int,
  on: Slot,
  never_on: Slot? = none,
  may_stop: Bool = false,
) -> Service {
  var preferences: [Preference; 3] = [:unranked, :unranked, :unranked]
  preferences[on] = :first
  if never_on is some(slot) { preferences[slot] = :forbidden }
  Service { name, memory: 1024 * gigabytes, importance, may_stop, preferences }
}

pub fn without_pi(take services: List<Service>) -> List<Service> {
  for edit one in services { one.preferences[pi] = :forbidden }
  services
}

// The plan's lines for the loss of nuc, without their heading.
pub fn outage_plan(sheet: Sheet) -> Text {
  plan.text(sheet).split_text("\n\n").list()[2].lines()[2..].join("\n")
}

pub fn down(sheet: Sheet) -> List<Text> {
  forecast(sheet).outages[nuc].placements
    .filter(placed => placed.health() is :down)
    .map(placed => "{placed.service.name}")
}

// By row, the machines that run a copy.
pub fn hosts_in(scenario: Scenario) -> List<List<Slot>> {
  scenario.placements.map(placed => all_slots.filter(slot => placed.spots[slot].is_running()))
}

// Opens the sheet in 80 columns, on this row of the column for the loss of nuc.
pub fn desk_on(sheet: Sheet, name: Str, rows: Int = 24) -> Desk {
  var desk = Desk(sheet, (80, rows))
  desk.at(name, :outcome(nuc))
}

pub fn lights_and_films(films_is: Importance = :low, may_stop: Bool = false) -> Sheet {
  films = service("films", films_is, 3, nas, may_stop: may_stop)
  cluster([service("lights", :critical, 3, nuc), films], pi_has: 2)
}
