test "an amount is in megabytes unless it says gigabytes" {
  expect parse(each("512", "512M", " 512 mb ", "512MiB", "0.5G"), each(Rounding.all)) == 512
  expect parse(each("2G", "2g", "2 GB", "2GiB"), each(Rounding.all)) == 2048
}

test "part of a megabyte is rounded the way that's asked" {
  expect parse("1.2G", :up) == 1229
  expect parse("1.2G", :down) == 1228
}

table Suffix | spelling: Str | megabytes: Int {
  bare       | ""            | 1
  m          | "M"           | 1
  mb         | " mb"         | 1
  mib        | "MiB"         | 1
  g          | "g"           | 1024
  gb         | " GB "        | 1024
  gib        | "GiB"         | 1024
}

type Thousandths = Int where 0 <= it < 1000

// The claims on rounding take `read_amount`'s word for what was typed, so this checks that word.
test "any amount is read exactly, and then rounded" (
  whole: u32,
  fraction: Thousandths,
  unit: Suffix,
) {
  in_full = "{whole}.{fraction.zero_pad(3)}"
  digits = each(in_full, "{whole}.{fraction.zero_pad(3)}0", shortest(in_full))
  exact = (Int(whole) * 1000 + fraction) * unit.megabytes
  expect parse("{digits}{unit.spelling}", :up) == Megabytes.of((exact + 999) / 1000)
  expect parse("{digits}{unit.spelling}", :down) == Megabytes.of(exact / 1000)
}

fn shortest(digits: Str) -> Text {
  var short = digits
  while short.ends_with("0") { short = short.trim_suffix("0") }
  short.trim_suffix(".")
}

test "digits that can't be kept are refused, and never dropped" {
  expect parse(each("1.0001", "512.0005M", "1.0001G"), each(Rounding.all)) is none
}

test "part of a megabyte is something for a service, and nothing for a machine" {
  expect parse("0.001", :up) == 1 and parse("0.999", :down) is none
}

test "what isn't a positive amount is refused" {
  typed =
    each("", "G", "0", "-1", "-0.5", "lots", "g2", "2T", "2GG", "1,5G", "é", "99999999999999999999")
  expect parse(typed, each(Rounding.all)) is none
}

test "gigabytes are shown only when they're exact" {
  expect [0, 512, 1024, 1229, 1280, 1536, 16384].map(amount => text(amount)).join(" ")
    == "0M 512M 1G 1229M 1.25G 1.5G 16G"
}

test "an amount that's shown reads back the same" (amount: u32, rounding: Rounding) {
  megabytes = Int(amount) + 1
  expect parse(text(megabytes), rounding) == megabytes
  expect parse(text(megabytes * 256), rounding) == megabytes * 256
}

test "any text is read as an amount or refused" (typed: Text, rounding: Rounding) {
  _ = parse(typed, rounding)
}
