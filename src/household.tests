// A sheet for the tests to share. It has each kind of outcome, and each kind of reason.
import ./sheet { Machine, Service, Sheet }

pub fn household() -> Sheet {
  machines = [
    Machine { name: "nuc", memory: 8192, hardware: ["gpu"] },
    Machine { name: "pi", memory: 2048, hardware: ["zigbee"] },
    Machine { name: "nas", memory: 4096, hardware: ["disks"] },
  ]
  Sheet.of(machines, [
    Service {
      name: "dns",
      memory: 256,
      importance: :critical,
      copies: 2,
      preferences: [:second, :first, :third],
    },
    Service { name: "etcd", memory: 512, importance: :critical, copies: 3, needs_majority: true },
    Service { name: "lights", memory: 1024, hardware: ["zigbee"], importance: :high },
    Service {
      name: "passwords",
      memory: 256,
      importance: :high,
      preferences: [:first, :unranked, :second],
    },
    Service {
      name: "database",
      memory: 1024,
      importance: :high,
      copies: 2,
      needs_majority: true,
      preferences: [:first, :forbidden, :second],
    },
    Service { name: "backups", memory: 512, hardware: ["disks"] },
    Service { name: "photos", memory: 1536, preferences: [:first, :unranked, :second] },
    Service {
      name: "films",
      memory: 3072,
      importance: :low,
      preferences: [:first, :unranked, :unranked],
    },
  ])
}
