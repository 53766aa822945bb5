fn service(name: Name, importance: Importance) -> Service {
  Service { name, memory: 100, importance }
}

fn Sheet.names(self) -> Text { @services.map(service => service.name[..]).join(" ") }

fn household() -> Sheet {
  Sheet.of(Sheet.new().machines, [
    service("films", :low),
    service("dns", :critical),
    service("wiki", :low),
  ])
}

test "services are kept in order of importance, and then in the order they came" {
  expect household().names() == "dns films wiki"
  expect household().with_added(service("vpn", :critical)).names() == "dns vpn films wiki"
  expect household().with_service(2, service("wiki", :high)).names() == "dns wiki films"
  expect household().without(1).names() == "dns wiki"
}

test "only services of the same importance change places" {
  expect household().with_swapped(1, 2)?.names() == "dns wiki films"
  expect household().with_swapped(0, each(-1, 1, 3)) is none
}

test "a name can't be used twice, however it's capitalized" {
  expect household().with_added(service("DNS", :low)) fails NameTaken { name: "DNS" }
  expect household().with_service(1, service("wiki", :low)) fails NameTaken { .. }
  expect household().with_machine(0, Machine { name: "Two", memory: 1 }) fails NameTaken { .. }
  expect household().with_service(0, service("DNS", :critical)).names() == "DNS films wiki"
}

test "a name is one line that isn't blank" {
  expect Name.of(each("", "  ", "a\nb", "a\x1b[2J")) is none
  expect Name.of("Zoë's photos") is not none
}

test "hardware is matched however it's capitalized" {
  machine = Machine { name: "pi", memory: 1, hardware: ["Zigbee", "ssd"] }
  expect machine.has("zigbee") and machine.has("SSD") and not machine.has("zig")
}
