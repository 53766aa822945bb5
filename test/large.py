#!/usr/bin/env python3
"""Opens a sheet of 10,000 services in the built program, edits it and saves its plan."""
import re

from harness import Terminal, read_plan, write_sheet

COUNT = 10_000
MACHINE_MEMORY = 400_000

services = [
    {
        "name": f"service{row}",
        "memory_mb": 16 + row % 90,
        "hardware": ["GPU"] if row % 7 == 0 else [],
        "importance": ["critical", "high", "normal", "low"][row % 4],
        "copies": 1 + row % 3,
        "needs_majority": row % 5 == 0,
    }
    for row in range(COUNT)
]
machines = [
    {"name": name, "memory_mb": MACHINE_MEMORY, "hardware": [] if name == "pi" else ["gpu"]}
    for name in ["nuc", "pi", "nas"]
]
write_sheet("home", machines, services)

with Terminal("home") as terminal:
    terminal.go_to_first_service()
    for key, word in [(b"d", b"Deleted"), (b"p", b"Outage"), (b"s", b"Saved")]:
        print(f"{key} took {terminal.press(key, word):.2f} s")
    terminal.quit()

# Adds up what the plan's own sentences put on each machine, and compares that with what it calls free.
scenarios = read_plan("home").split("\n\n")[1:5]
memory = {service["name"]: service["memory_mb"] for service in services}
for scenario in scenarios:
    sentences = re.findall(r"^  (service\d+) (.*)$", scenario, re.M)
    assert sorted(name for name, _ in sentences) == sorted(memory.keys() - {"service0"})
    amounts = re.findall(r"^  (\w+) has ([\d.]+)([MG]) free of", scenario, re.M)
    assert len(amounts) == (3 if scenario.startswith("On a normal day") else 2)
    for machine, amount, unit in amounts:
        free = float(amount) * (1024 if unit == "G" else 1)
        used = sum(memory[name] for name, words in sentences if machine in re.findall(r"\w+", words))
        assert used + free == MACHINE_MEMORY, (scenario[:20], machine, used, free)
