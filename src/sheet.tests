fn named(name: Name, importance: Importance) -> Service {
  Service { name, memory: 100, importance }
}

fn Sheet.names(self) -> Text { @services.map(service => service.name[..]).join(" ") }

fn three_rows() -> Sheet {
  Sheet.of(Sheet.new().machines, [
    named("films", :low),
    named("dns", :critical),
    named("wiki", :low),
  ])
}

test "services are kept in order of importance, and then in the order they came" {
  expect three_rows().names() == "dns films wiki"
  expect three_rows().with_added(named("vpn", :critical)).names() == "dns vpn films wiki"
  expect three_rows().with_service(2, named("wiki", :high)).names() == "dns wiki films"
  expect three_rows().without(1).names() == "dns wiki"
}

test "only services of the same importance change places" {
  expect three_rows().with_swapped(1, 2)?.names() == "dns wiki films"
  expect three_rows().with_swapped(0, each(-1, 1, 3)) is none
}

test "a name can't be used twice, however it's capitalized" {
  expect three_rows().with_added(named("DNS", :low)) fails NameTaken { name: "DNS" }
  expect three_rows().with_service(1, named("wiki", :low)) fails NameTaken { .. }
  expect three_rows().with_machine(0, Machine { name: "Two", memory: 1 }) fails NameTaken { .. }
  expect three_rows().with_service(0, named("DNS", :critical)).names() == "DNS films wiki"
}

test "a name is one line that isn't blank" {
  expect Name.of(each("", "  ", "a\nb", "a\x1b[2J")) is none
  expect Name.of("Zoë's photos") is not none
}

test "hardware is matched however it's capitalized" {
  machine = Machine { name: "pi", memory: 1, hardware: ["Zigbee", "ssd"] }
  expect machine.has("zigbee") and machine.has("SSD") and not machine.has("zig")
}
