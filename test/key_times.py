#!/usr/bin/env python3
"""Times the built program's keys on 10,000 services that fill the machines, half of them marked."""
from harness import Terminal, read_plan, write_sheet

COUNT = 10_000
LEVELS = ["critical", "high", "normal", "low"]

# Each key, and a word that it draws. Only changed cells are drawn, so no word follows a like one.
KEYS = [(b"d", b"Deleted"), (b"u", b"renames"), (b"s", b"Saved"), (b"p", b"Outage"), (b"p", b"Machine")]


def mixed(row):
    """Each machine has services of every level and many sizes."""
    return 16 + row % 90, LEVELS[row // 6 % 4], row % 3, row % 2 == 0


def stacked(row):
    """Half are critical and on nuc, and each has to stop one of the rest."""
    return (64, "critical", 0, False) if row < COUNT // 2 else (64, "low", 1 + row % 2, True)


def lopsided(row):
    """Each critical one needs the room of 64 low ones, so most are down and name that many."""
    if row % 3 == 0:
        return 1024, "critical", 0, row % 2 == 0
    return 16, "low", row % 3, row % 2 == 0


def leftover(row):
    """The first stops a huge one. The rest restart in its room, and stop early on the way back."""
    if row == 1:
        return 16 * COUNT, "normal", 2, True
    return 16, "critical" if row == 0 else "low", 0, row % 2 == 0


def overtaken(row):
    """A third are down, and would fit if one stopped, but for the last of a third that restart."""
    if row == 0:
        return 16, "critical", 0, False
    if row == 1:
        return 16 * COUNT, "normal", 2, True
    if row == 2:
        return 16 * COUNT, "low", 2, False
    if row % 3 == 0:
        return 16 * COUNT * 5 // 3 + 64, "high", 0, False
    return (16, "normal", 0, False) if row % 3 == 1 else (16, "low", 1, False)


def sheet_of(shape):
    services, used = [], [0, 0, 0]
    for row in range(COUNT):
        memory, importance, slot, may_stop = shape(row)
        used[slot] += memory
        services.append({
            "name": f"service{row}",
            "memory_mb": memory,
            "importance": importance,
            "may_stop": may_stop,
            "preferences": ["first" if other == slot else "unranked" for other in range(3)],
        })
    machines = [{"name": name, "memory_mb": max(size, 1)} for name, size in zip(["nuc", "pi", "nas"], used)]
    return machines, services


for shape in [mixed, stacked, lopsided, leftover, overtaken]:
    folder = shape.__name__
    write_sheet(folder, *sheet_of(shape))
    with Terminal(folder) as terminal:
        terminal.go_to_first_service()
        # Each key's best of three counts, since a busy machine can hold up any one of them.
        rounds = [[terminal.press(key, word) for key, word in KEYS] for _ in range(3)]
        for (key, _), times in zip(KEYS, zip(*rounds)):
            print(f"{folder}: {key} took {min(times):.2f} s")
            assert min(times) < 1
        terminal.quit()

    plan = read_plan(folder)
    assert "\nStops, before any restart:\n  Stop service" in plan
    assert "\nWhen nuc is back, in this order:\n" in plan
    assert shape != overtaken or plan.count("would have to stop too.") > COUNT // 4
