# Home Cluster Failover Sheet

A grid of services against three small computers that shows, for each machine that could fail, what moves, what fits and what stays down.

```
Failover sheet (saved)                                 │ Free if this is lost
Machine     Memory Hardware                            │ none  A nuc B pi  C nas
A nuc           8G gpu                                 │ 1.5G  off   1.5G  1.5G
B pi            2G zigbee                              │ 256M  256M  off   256M
C nas           4G disks                               │ 2G    0M    1.75G off
                                            │ Prefers  │ If this is lost
Service     Memory Hardware Imp. Copies Maj │ A  B  C  │ none  A nuc B pi  C nas
dns           256M          crit 2      no  │ 2○ 1● 3+ │ ok    → nas → nas ok
etcd          512M          crit 3      yes │ ·○ ·● ·● │ ok    2/3   2/3   2/3
lights          1G zigbee   high 1      no  │ ·  ·● ·  │ ok    ok    DOWN  ok
passwords     256M          high 1      no  │ 1○ ·  2+ │ ok    → nas ok    ok
database        1G          high 2      yes │ 1○ x  2● │ ok    DOWN  ok    DOWN
backups       512M disks    norm 1      no  │ ·  ·  ·● │ ok    ok    ok    DOWN
photos        1.5G          norm 1      no  │ 1○ ·  2+ │ ok    → nas ok    ok
films           3G          low  1      no  │ 1○ ·  ·  │ ok    DOWN  ok    ok
Down                                        │          │ 0     2     1     2

── If nuc is lost ──────────────────────────────────────────────────────────────
database is down: it has 1 of 2 copies, on nas, and a majority is 2.
  - nuc is unplugged
  - pi is ruled out by an x
  - nas already has a copy
```

Move to a side column to replay that outage in the grid: ● is a copy that runs, ○ one that's lost and + one that's restarted.

## Running it

    stet build
    tmp/main home                                  # your own sheet, in the folder home
    cp -r example tmp/demo && tmp/main tmp/demo    # or the one above

| Key | What it does |
|-|-|
| Arrows, or `h` `j` `k` `l` | Move. The bottom of the screen says what the cell takes |
| Enter or Space | Edit a name, memory or hardware, or step another cell to its next value |
| `1` `2` `3`, `x`, `0` | Under Prefers: first, second or third choice, never, or no preference |
| `a`, `d`, `u` | Add a service, delete one, undo |
| `[` `]` | Start a service earlier or later among those of its importance |
| `p`, `?` | Read the plan, or the help |
| `s`, `q` | Save, quit |

Saving writes failover-sheet.json and a plan to print, [outage-plan.txt](example/outage-plan.txt). The program reads and writes no file outside that folder.

## What's proved
For every sheet, on a normal day and in each of the three outages:
- No machine is given more than its memory, and the amount that's worked out as free is exactly the rest.
- Two copies of a service never share a machine, since the types can't express that. No service has more copies than it asked for, and none runs on a machine that's unplugged, is marked x or lacks its hardware.
- A service that needs a majority is down exactly when it has half or fewer of its copies. Any other is down exactly when it has none.
- A service that's short of copies has a true reason for every machine that doesn't run it.
- An outage leaves the surviving copies where they were.
- The rows are in order of importance, and no service is refused for room that a lower row was started in. A lower row's copy that was already running does keep its room.

## What's only tested
- Which of several possible machines a copy goes to. Whole forecasts are compared with a separate, plain model on generated sheets.
- Whether two names for a piece of hardware match, and reading amounts such as 1.5G.
- The wording of the reasons, the screen, the keys and the plan's text, up to 10,000 services.
- Saving, with a full disk, a power cut and two runs at once.

Names, amounts and numbers of copies are checked at run time, as they're typed or read. [NOTES.md](NOTES.md) has the choices that the brief left open.
