test "an amount is in megabytes unless it says gigabytes" {
  expect parse(each("512", "512M", " 512 mb ", "512MiB", "0.5G"), each(Rounding.all)) == 512
  expect parse(each("2G", "2g", "2 GB", "2GiB"), each(Rounding.all)) == 2048
}

test "part of a megabyte is rounded the way that's asked" {
  expect parse("1.2G", :up) == 1229
  expect parse("1.2G", :down) == 1228
}

test "what isn't a positive amount is refused" {
  typed =
    each("", "G", "0", "-1", "-0.5", "lots", "g2", "2T", "2GG", "1,5G", "é", "99999999999999999999")
  expect parse(typed, each(Rounding.all)) is none
}

test "gigabytes are shown only when they're exact" {
  expect [0, 512, 1024, 1229, 1280, 1536, 16384].map(amount => text(amount)).join(" ")
    == "0M 512M 1G 1229M 1.25G 1.5G 16G"
}

test "what's shown reads back the same" (amount: u32, rounding: Rounding) {
  megabytes = Int(amount) + 1
  expect parse(text(megabytes), rounding) == megabytes
  expect parse(text(megabytes * 256), rounding) == megabytes * 256
}

test "any text is read or refused" (typed: Text, rounding: Rounding) { _ = parse(typed, rounding) }
