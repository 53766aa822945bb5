// Amounts of memory, as they're typed and shown.
import decimal

pub type Megabytes = Int where it >= 1

// Which way to go when an amount such as 1.2G isn't a whole number of megabytes.
pub type Rounding = up | down

const megabytes_per_gigabyte = 1024

// Reads an amount such as 512, 512M, 1.5G or 2 GB. A bare number is in megabytes.
pub fn parse(typed: Str, rounding: Rounding) -> Megabytes? {
  lowered = typed.trim().lower_ascii()
  number = lowered.trim_chars(unit_letters)
  if not lowered.starts_with(number) { return none }

  unit = try unit_size(lowered[number.size..].trim())
  thousandths = try decimal.read(number, 3)
  megabytes = match rounding {
    :up => thousandths.mul_div(unit, 1000, :ceiling)
    :down => thousandths.mul_div(unit, 1000, :floor)
  }

  Megabytes.of(try megabytes)
}

const unit_letters = ascii_set(" mgib")

table unit_size(unit: Str) -> Int? {
  "" or "m" or "mb" or "mib" => 1
  "g" or "gb" or "gib"       => megabytes_per_gigabyte
  else                       => none
}

// Never rounds, so that a service which doesn't fit can't look as if it would.
pub fn text(megabytes: Int) -> Text {
  quarter = megabytes_per_gigabyte / 4
  if megabytes < megabytes_per_gigabyte or megabytes % quarter != 0 { return "{megabytes}M" }

  fraction = ["", ".25", ".5", ".75"][megabytes / quarter % 4]
  "{megabytes / megabytes_per_gigabyte}{fraction}G"
}
