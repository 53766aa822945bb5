#!/usr/bin/env python3
"""Opens a sheet of 10,000 services in the built program, edits it and saves its plan."""
import fcntl, json, os, pty, re, select, struct, subprocess, termios, time

COUNT = 10_000
MACHINE_MEMORY = 400_000

services = [
    {
        "name": f"service{row}",
        "memory_mb": 16 + row % 90,
        "hardware": ["GPU"] if row % 7 == 0 else [],
        "importance": ["critical", "high", "normal", "low"][row % 4],
        "copies": 1 + row % 3,
        "needs_majority": row % 5 == 0,
    }
    for row in range(COUNT)
]
machines = [
    {"name": name, "memory_mb": MACHINE_MEMORY, "hardware": [] if name == "pi" else ["gpu"]}
    for name in ["nuc", "pi", "nas"]
]
os.mkdir("home")
with open("home/failover-sheet.json", "w") as file:
    json.dump({"machines": machines, "services": services}, file)

ours, theirs = pty.openpty()
fcntl.ioctl(theirs, termios.TIOCSWINSZ, struct.pack("HHHH", 24, 100, 0, 0))
program = subprocess.Popen([os.environ["PROGRAM"], "home"], stdin=theirs, stdout=theirs)


def press(keys, expected):
    """Types the keys, and reads until the program has drawn the expected word."""
    started, drawn = time.monotonic(), b""
    os.write(ours, keys)
    while expected not in drawn:
        assert select.select([ours], [], [], 60)[0], f"it didn't show {expected}"
        drawn += os.read(ours, 65536)
    print(f"{keys} took {time.monotonic() - started:.2f} s")


try:
    press(b"", b"quit")
    press(b"jjjd", b"Deleted")
    press(b"p", b"Outage")
    press(b"s", b"Saved")
    os.write(ours, b"q")
    assert program.wait(60) == 0
finally:
    program.kill()

# Adds up what the plan's own sentences put on each machine, and compares that with what it calls free.
with open("home/outage-plan.txt") as file:
    scenarios = file.read().split("\n\n")[1:5]
memory = {service["name"]: service["memory_mb"] for service in services}
for scenario in scenarios:
    sentences = re.findall(r"^  (service\d+) (.*)$", scenario, re.M)
    assert sorted(name for name, _ in sentences) == sorted(memory.keys() - {"service0"})
    amounts = re.findall(r"^  (\w+) has ([\d.]+)([MG]) free of", scenario, re.M)
    assert len(amounts) == (3 if scenario.startswith("On a normal day") else 2)
    for machine, amount, unit in amounts:
        free = float(amount) * (1024 if unit == "G" else 1)
        used = sum(memory[name] for name, words in sentences if machine in re.findall(r"\w+", words))
        assert used + free == MACHINE_MEMORY, (scenario[:20], machine, used, free)
