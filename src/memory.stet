// Amounts of memory, as they're typed and shown.
import decimal

pub type Megabytes = Int where it >= 1

// Which way to go when an amount such as 1.2G isn't a whole number of megabytes.
pub type Rounding = up | down

const megabytes_per_gigabyte = 1024

// An amount as it was typed, so 1.5G is 1500 thousandths of 1024 megabytes.
data Amount { thousandths: Int, unit: Int }

// Reads an amount such as 512, 512M, 1.5G or 2 GB. A bare number is in megabytes.
fn read_amount(typed: Str) -> Amount? {
  lowered = typed.trim().lower_ascii()
  number = lowered.trim_chars(unit_letters)
  if not lowered.starts_with(number) { return none }

  unit = try unit_size(lowered[number.size..].trim())
  Amount { thousandths: try decimal.read(number, 3), unit }
}

// It's the least whole number of megabytes that covers what was typed.
pub spec fn is_rounded_up(megabytes: Int, typed: Str) -> Bool {
  read_amount(typed) is some(amount)
    and 1000 * (megabytes - 1) < amount.thousandths * amount.unit <= 1000 * megabytes
}

// It's the greatest whole number of megabytes that what was typed covers.
pub spec fn is_rounded_down(megabytes: Int, typed: Str) -> Bool {
  read_amount(typed) is some(amount)
    and 1000 * megabytes <= amount.thousandths * amount.unit < 1000 * (megabytes + 1)
}

pub fn parse(typed: Str, rounding: Rounding) -> Megabytes? {
  claim if result is some(megabytes) {
    match rounding {
      :up => is_rounded_up(megabytes, typed)
      :down => is_rounded_down(megabytes, typed)
    }
  }

  // No amount of a megabyte or more is refused, unless it's too large for an Int.
  claim if read_amount(typed) is some(amount)
      and 1000 <= amount.thousandths * amount.unit <= 1000 * Int.max_value() {
    result is not none
  }

  Amount { thousandths, unit } = try read_amount(typed)
  megabytes = match rounding {
    :up => thousandths.mul_div(unit, 1000, :ceiling)
    :down => thousandths.mul_div(unit, 1000, :floor)
  }

  Megabytes.of(try megabytes)
}

const unit_letters = ascii_set(" mgib")

table unit_size(unit: Str) -> Int? {
  "" or "m" or "mb" or "mib" => 1
  "g" or "gb" or "gib"       => megabytes_per_gigabyte
  else                       => none
}

// Never rounds, so that a service which doesn't fit can't look as if it would.
pub fn text(megabytes: Int) -> Text {
  claim result == "{megabytes}M" or match megabytes % 1024 {
    0 => result == "{megabytes / 1024}G"
    256 => result == "{megabytes / 1024}.25G"
    512 => result == "{megabytes / 1024}.5G"
    768 => result == "{megabytes / 1024}.75G"
    else => false
  }

  quarter = megabytes_per_gigabyte / 4
  if megabytes < megabytes_per_gigabyte or megabytes % quarter != 0 { return "{megabytes}M" }

  fraction = ["", ".25", ".5", ".75"][megabytes / quarter % 4]
  "{megabytes / megabytes_per_gigabyte}{fraction}G"
}
