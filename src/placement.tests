import ./sheet { Copies, Name }

fn site(free: Int) -> Site {
  Site {
    machine: Machine { name: "box", memory: 1000 },
    is_unplugged: false,
    had_copy: false,
    free,
  }
}

fn site_with(hardware: [Name]) -> Site {
  Site { ..site(900), machine: Machine { name: "box", memory: 1000, hardware } }
}

const web = Service { name: "web", memory: 100 }

test "a copy goes to the machine that's liked best, and a ranked one beats one that isn't" {
  sites = [site(900), site(100), site(500)]
  expect place(Service { ..web, preferences: [:third, :first, :second] }, sites)
    == [:spare, :starts, :spare]
  expect place(Service { ..web, preferences: [:unranked, :unranked, :third] }, sites)
    == [:spare, :spare, :starts]
}

test "a tie goes to the most free memory, and then to the first machine" {
  expect place(web, [site(200), site(300), site(300)]) == [:spare, :starts, :spare]
  expect place(Service { ..web, copies: 2 }, [site(200), site(200), site(300)])
    == [:starts, :spare, :starts]
}

test "a copy fits exactly, but not with a megabyte less" {
  expect place(Service { ..web, copies: 3 }, [site(100), site(99), site(0)])
    == [:starts, :blocked(:no_room(99)), :blocked(:no_room(0))]
}

test "a lost copy restarts beside neither a survivor nor itself" {
  lost = Site { ..site(900), had_copy: true, is_unplugged: true }
  survivor = Site { ..site(900), had_copy: true }
  expect place(Service { ..web, copies: 2 }, [lost, survivor, site(100)])
    == [:lost, :stays(none), :starts]
}

test "the reason is the first of unplugged, marked x, hardware and memory" {
  picky = Service { ..web, hardware: ["gpu"], preferences: [:forbidden, :forbidden, :first] }
  expect place(picky, [Site { ..site(0), is_unplugged: true }, site(0), site(0)])
    == [:blocked(:unplugged), :blocked(:forbidden), :blocked(:lacks("gpu"))]
}

// Lists the service's health with no copy running, then with one, and so on.
fn health_by_running(copies: Copies, needs_majority: Bool) -> List<Health> {
  List.filled_by(copies + 1, running => {
    var spots: [Spot; machine_count] = [:lost, :lost, :lost]
    for slot in 0..running { spots[slot] = :stays(none) }
    Placement { service: Service { ..web, copies, needs_majority }, spots }.health()
  })
}

test "half isn't a majority" {
  expect health_by_running(1, true) == [:down, :whole]
  expect health_by_running(2, true) == [:down, :down, :whole]
  expect health_by_running(3, true) == [:down, :down, :reduced, :whole]
}

test "one copy is enough for a service that needs no majority" {
  expect health_by_running(3, false) == [:down, :reduced, :reduced, :whole]
}

test "a service needs all of its hardware on one machine, and is told the first piece that's missing" {
  cctv = Service { ..web, hardware: ["gpu", "zigbee"] }
  expect place(cctv, [site_with(["gpu"]), site_with([]), site_with(["Zigbee", "ssd", "GPU"])])
    == [:blocked(:lacks("zigbee")), :blocked(:lacks("gpu")), :starts]
}
