# Home Cluster Failover Sheet

This terminal program tells you whether your household's services would survive unplugging one of three small computers. You list the machines and the services in a grid, and it shows what would move, what would fit and what would stay down. It then saves a plan for each outage, with the steps back to a normal day.

## From a sheet to a plan

Build the program, and open a copy of the example sheet:

    stet build
    mkdir -p tmp/demo && cp example/failover-sheet.json tmp/demo
    tmp/main tmp/demo

Press `j` seven times to reach database. Then press End, and `h` twice, to reach the column for the loss of nuc. A terminal of 80 by 24 shows this:

```
Failover sheet (plan not saved)                        │ Free if this is lost
Machine     Memory Hardware                            │ none  A nuc B pi  C nas
A nuc           8G gpu                                 │ 1.5G  off   1.5G  1.5G
B pi            2G zigbee                              │ 256M  256M  off   256M
C nas           4G disks                               │ 2G    0M    1.75G off
                                            │ Prefers  │ If this is lost
Service     Memory Hardware Imp. # Maj Stop │ A  B  C  │ none  A nuc B pi  C nas
dns           256M          crit 2 no  no   │ 2○ 1● 3+ │ ok    → nas → nas ok
etcd          512M          crit 3 yes no   │ ·○ ·● ·● │ ok    2/3   2/3   2/3
lights          1G zigbee   high 1 no  no   │ ·  ·● ·  │ ok    ok    DOWN  ok
passwords     256M          high 1 no  no   │ 1○ ·  2+ │ ok    → nas ok    ok
database        1G          high 2 yes no   │ 1○ x  2● │ ok    DOWN  ok    DOWN
backups       512M disks    norm 1 no  no   │ ·  ·  ·● │ ok    ok    ok    DOWN
photos        1.5G          norm 1 no  no   │ 1○ ·  2+ │ ok    → nas ok    ok
films           3G          low  1 no  no   │ 1○ ·  ·  │ ok    DOWN  ok    ok
Down                                        │          │ 0     2     1     2

── If nuc is lost ──────────────────────────────────────────────────────────────
database is down: it has 1 of 2 copies, on nas, and a majority is 2.
  - nuc is unplugged
  - pi is ruled out by an x
  - nas already has a copy
```

Under Prefers, a digit is your ranking and x means never. ● is a copy that runs, ○ one that's lost, □ one that's stopped and + one that's restarted. A yes under Stop (May stop) lets a more important service stop that one in an outage.

Press `s` to save and `q` to quit. The plan is now in tmp/demo/outage-plan.txt, and is the same as [the example's](example/outage-plan.txt).

To start your own sheet, give the program a new folder, which is the only place where it reads or writes. Enter edits a cell, `a` adds a service, `u` undoes, `p` shows the plan and `?` lists every key. After Ctrl-C, your unsaved changes come back at the next start. [NOTES.md](NOTES.md) has the rules in full.

Esc cancels a prompt or a question. Alt with a key never does, and never runs a command. A terminal sends Alt as an Esc before the key, so Esc followed by another key within 50 ms is taken as Alt with that key.

## What's proved

These hold for every sheet, though the proofs don't rule out a panic, and they trust the Unicode library to compare names.

- No machine is given more than its memory, and two copies of a service never share one. No copy runs on a machine that's unplugged, is marked x or lacks its hardware.
- A service that needs a majority is down exactly when it has half or fewer of its copies. Any other is down exactly when it has none.
- A service that's short of copies gets a reason for each machine. Every obstacle that a reason names is real, and any free memory that it quotes is exactly what was free at the service's turn.
- An outage starts a copy only in place of one that was lost or stopped. It stops only a marked copy, for a more important service that needed the room and ends up running there.
- The way back never overfills a machine, and ends with exactly the copies of a normal day.
- The text of each side column's cells, and each mark of a copy, says what the forecast says.
- Editing, adding or deleting a row leaves the others unchanged and in order, and rounding an amount never makes a service fit.
- An undo puts back the sheet from before the last edit, but asks first if that would drop changes that came back and aren't saved.
- A save writes only the sheet and that sheet's plan, and succeeds exactly when both writes did.

## What's only tested

- Where copies go, which ones are stopped, the advice, and how late the way back's stops come are compared with a separate, plain model on thousands of drawn sheets. The tests also check that May stop never changes a normal day.
- The screen and the saved plan are read back and compared with that model. That covers the layout, the sentences, and the room in a reason that says "has room at its turn".
- What each key does, and how an amount's digits and unit are read, are tested on examples and on drawn input.
- When a sheet counts as saved, when a save asks first, and which changes count as having come back are tested with two windows, a full disk, power cuts and each single fault of a simulated disk. Faults in combination are only sampled.
- The built program answers a key within a second on 10,000 services. It can take longer if thousands that are down each have advice that names thousands of others.

To check all of this, run `stet prove --thorough` and then `stet test --thorough --scripts`.
