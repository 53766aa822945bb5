# Home Cluster Failover Sheet

A grid of services against three small computers that shows, for each machine that could fail, what moves, what fits and what stays down.

```
Failover sheet (saved)                                 │ Free if this is lost
Machine     Memory Hardware                            │ none  A nuc B pi  C nas
A nuc           8G gpu                                 │ 1.5G  off   1.5G  1.5G
B pi            2G zigbee                              │ 256M  256M  off   256M
C nas           4G disks                               │ 2G    0M    1.75G off
                                            │ Prefers  │ If this is lost
Service     Memory Hardware Imp. # Maj Stop │ A  B  C  │ none  A nuc B pi  C nas
dns           256M          crit 2 no  no   │ 2○ 1● 3+ │ ok    → nas → nas ok
etcd          512M          crit 3 yes no   │ ·○ ·● ·● │ ok    2/3   2/3   2/3
lights          1G zigbee   high 1 no  no   │ ·  ·● ·  │ ok    ok    DOWN  ok
passwords     256M          high 1 no  no   │ 1○ ·  2+ │ ok    → nas ok    ok
database        1G          high 2 yes no   │ 1○ x  2● │ ok    DOWN  ok    DOWN
backups       512M disks    norm 1 no  no   │ ·  ·  ·● │ ok    ok    ok    DOWN
photos        1.5G          norm 1 no  no   │ 1○ ·  2+ │ ok    → nas ok    ok
films           3G          low  1 no  no   │ 1○ ·  ·  │ ok    DOWN  ok    ok
Down                                        │          │ 0     2     1     2

── If nuc is lost ──────────────────────────────────────────────────────────────
database is down: it has 1 of 2 copies, on nas, and a majority is 2.
  - nuc is unplugged
  - pi is ruled out by an x
  - nas already has a copy
```

Move to a side column to replay that outage in the grid: ● is a copy that runs, ○ one that's lost, □ one that's stopped and + one that's restarted. # is the number of copies.

Type y under May stop (Stop, on a narrow screen) to let a more important service stop that one in an outage, if it would otherwise be down. The plan lists those stops before the restarts. A service that's down tells you what it could have stopped if you'd marked it, and what else would have to stop once the restarts are done. [NOTES.md](NOTES.md) says which copies are chosen.

Each outage's part of the plan ends with the way back: what to stop and start, in order, once the machine is plugged in again. A restarted copy runs until its own service starts at home, unless an earlier row needs its room first.

## Running it

    stet build
    tmp/main home                                  # your own sheet, in the folder home
    cp -r example tmp/demo && tmp/main tmp/demo    # or the one above

| Key | What it does |
|-|-|
| Arrows, or `h` `j` `k` `l` | Move. The bottom of the screen says what the cell takes |
| Enter or Space | Edit a name, memory or hardware, or step another cell to its next value |
| `1` `2` `3`, `x`, `0` | Under Prefers: first, second or third choice, never, or no preference |
| `y`, `n` | Under Majority or May stop: yes or no |
| `a`, `d`, `u` | Add a service, delete one, undo. An undo asks before it drops unsaved changes that came back after Ctrl-C |
| `[` `]` | Start a service earlier or later among those of its importance |
| `p`, `?` | Read the plan, or the help |
| `s`, `q` | Save, quit |

Esc cancels a prompt or a question. Alt with a key never does, and never runs a command. In a prompt, Alt-B and Alt-F move by a word, and Alt-D and Alt-Backspace delete one. A terminal sends Alt as an Esc before the key, so Esc followed by another key within 50 ms is taken as Alt with that key.

Saving writes failover-sheet.json and a plan to print, [outage-plan.txt](example/outage-plan.txt). The program reads and writes no file outside that folder.

## What's proved
**The forecast.** For every sheet, on a normal day and in each of the three outages:
- No machine is given more than its memory, and the amount that's worked out as free is exactly the rest.
- Two copies of a service never share a machine, since the types can't express that. No service has more copies than it asked for, and none runs on a machine that's unplugged, is marked x or lacks any of its hardware.
- A service that needs a majority is down exactly when it has half or fewer of its copies. Any other is down exactly when it has none.
- A service that's short of copies has a true reason for every machine that doesn't run it. One reason is only partly proved: in "has room at its turn, but this copy doesn't run on a normal day", the room is only tested.
- An outage leaves each surviving copy where it was or stops it, and starts a copy only in place of one that was lost or stopped. So no service gets more copies than on a normal day.
- A normal day stops nothing. An outage stops a copy only if you marked it, and only for a more important service. That service wouldn't have fitted on the machine with nothing stopped. It ends the outage up, with a copy there that it can't do without.
- Services take turns in order of importance. The free memory that a reason quotes is exactly what was free at that service's turn, counting the stops made before it, even of a copy that later goes back.
- A service that's told a machine has too little memory wouldn't fit there at the end either, unless stops have made room.

These parts of the forecast are only tested:
- That copies go where you ranked them, and how ties are broken. The ranking is proved for placing one service in free room, but not for the whole forecast.
- That a service makes room whenever it can, which copies it stops and where, and that it stops no more than it needs at its turn. A later stop can make an earlier one needless, and that copy stays stopped if a row above it takes the room first.
- That May stop never changes the normal day.

**The way back.** For every sheet and each outage:
- The steps stop each copy that the outage restarted, and start each that it lost or stopped, once each, and do nothing else. So they end with exactly the copies of a normal day, each on its usual machine. A copy that ends the outage where it began gets no step, and none is started where its service already runs.
- No machine is over its memory after any step.
- The starts go from the top row down, and a service's own go in the machines' order. Its stop comes before them.

That each stop is as late as it can be, and which ones come early to make room, is only tested. So is putting the steps into the plan's words.

**What you're told.**
- The text of each side column's cells (DOWN, 2/3, → nas, ok, the free memory and the Down total) and the marks ● ○ □ + say what the forecast says.
- Each reason's words are true of the machine, the hardware, the amounts and the service that they name. An amount is never rounded to be shown.

These proofs end at the text of one cell or one reason. Putting it in the right place on the screen or in the plan is only tested. So is every other sentence, including those that say what's down, what restarts where, and what's stopped or could have been.

**Editing.**
- No two services share a name, and nor do two machines. The sheet refuses a name as taken only if it is.
- A command adds one service, or changes or deletes the one under the cursor, or leaves the services alone. The rest stay unchanged and in order, and so does every machine that the cursor isn't on. Undo and the recovery of unsaved changes are the exceptions, since they put back a whole sheet.
- Each change to the sheet is remembered, and undo puts back the sheet from just before it. The exception is an undo of recovered changes, which changes nothing and asks, until they're saved or you agree. Which keys count as agreeing, and which saves count, is only tested.
- Setting one cell of a service or a machine leaves its other cells alone.
- Rounding never makes a service fit: its memory is rounded up to the next megabyte, and a machine's is rounded down. Reading the digits and the unit is only tested.

That each key runs the right command, on the right cell, is only tested.

**Saving.** A save writes only the sheet that it was given and that sheet's plan, each to its own file, and succeeds exactly when both writes did. One that's refused because the sheet changed elsewhere writes neither. Keeping or discarding unsaved changes touches only unsaved-sheet.json. Nothing else in the program writes or removes a file. When a save has to ask first, when a sheet counts as saved, and what a failing disk leaves behind are only tested.

The proofs cover calls that return, so they don't rule out a panic. They trust the Unicode library to say when two names are the same.

## What's only tested
- On drawn sheets of up to 12 services, the screen and the saved plan are read back and compared with a separate, plain model. That covers the side columns, marks and totals, the lines below the grid, and the plan's first lines, sentences, reasons and ways back, so the two agree. Whole forecasts are compared with that model on longer sheets too, and on 3,000 crowded ones where services stop each other.
- That following a plan line by line never overfills a machine or puts two copies together, gets to what the grid shows, and then gets back to a normal day.
- That the plan tells of just the services that are down for any part of an outage, on 2,000 crowded sheets.
- That stopping all that a line of advice names leaves room once the restarts are done, on 10,000 crowded sheets.
- Reading amounts such as 1.5G, on drawn amounts, and that one typed straight on a cell is read as in the prompt.
- That Alt with a key closes nothing and runs no command. Every ASCII key is tried in the grid, the plan, a prompt and the question before quitting.
- That a narrow screen only leaves out parts of the grid or marks them as cut, and that an arrow can't be read as another machine.
- Two windows on one folder, through drawn edits, undos, saves and interruptions: neither replaces the other's work without asking.
- The keys, the rest of the layout on small screens, and the copy of the sheet that ends the plan. The built program is run on 10,000 services, and answers a key within a second when they fill the machines and half are marked. The plan's keys can take longer if thousands of services that are down each name thousands of others.
- That a sheet reads back as it was saved, that an older one opens with May stop at no, and that `s` saves the plan that `p` shows.
- Saving, with a full disk, a power cut, and each single fault of the simulated disk, for one save and for two at once. Faults in combination are only sampled, by a test that `stet test --thorough` lists as partly tested. `stet test src/folder.tests --for 5m` tries more of them.

Names, amounts and numbers of copies are checked at run time, as they're typed or read. [NOTES.md](NOTES.md) has the choices that the brief left open.
