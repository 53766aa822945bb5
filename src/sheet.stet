// What the user has typed in: three machines, and the services that run on them.
import ./memory { Megabytes }

pub const machine_count = 3

// A machine's position on the sheet.
pub type Slot = Int where 0 <= it < machine_count

// Names go into the plan's file as they are, so they can't hold line breaks or terminal codes.
pub type Name = Text
  where not it.is_blank() and it.char_list().all(char => not char.is_unsafe_to_print()),
    "must be a name, on one line"

pub data Machine { name: Name, memory: Megabytes, hardware: List<Name> = [] }

pub type Sheet { pub readonly machines: [Machine; machine_count] }

pub fn Sheet.new() -> Sheet {
  Sheet {
    machines: [
      Machine { name: "one", memory: 8192 },
      Machine { name: "two", memory: 8192 },
      Machine { name: "three", memory: 8192 },
    ],
  }
}
