# Notes

There are no open questions about the spec.

## Rules that must always hold
1. No machine is ever over its memory, and two copies of a service never share a machine. That holds in every forecast, and after each step if I follow a plan in order, through its stops, its restarts and the way back.
2. No copy runs on a machine that's unplugged, that I marked x or that lacks its hardware.
3. A service that needs a majority is down with half or fewer of its copies. Any other is down only with none.
4. I'm told of every service that's down for any part of an outage. Whenever one is short of copies, I'm told for each machine why it can't take one, and the reason is true.
5. An outage moves only what was on the lost machine and what's stopped to make room. Nothing is restarted in room that a more important service needed and could have had at its turn.
6. A copy is stopped only in an outage, so "May stop" never changes the normal day. It's stopped only if I marked it, and only for a more important service that would otherwise be down, and that ends the outage up on that machine.
7. Stopping all that a line of advice names always leaves room once the restarts are done.
8. The way back ends with exactly the copies of a normal day, each on its usual machine, and has no step for a copy that ends the outage where it began.
9. The plan that I save is the one that I saw, and saving never damages my sheet.
10. What I type for an amount or in a prompt is never silently taken as something else.

## Other rules

### The sheet
- A new sheet has three machines of 8G and no services. All of a machine's memory is open to services, so leave out what its system uses.
- A service has one to three copies, and its memory is what each copy needs. "May stop" is no for a new service, and in a sheet or a draft that doesn't have the cell.
- The levels of importance are critical, high, normal and low. The rows are kept in that order, and those of one level open in the file's order.
- A service that's made more important goes to the bottom of its new level, and one that's made less important goes to the top. So changing a level and changing it back can move the row, and change which service is down.
- Names are compared without regard to case. Two services can't share one, and nor can two machines.
- A service needs all the hardware that it lists. Hardware stays with its machine, and any number of services there may use it. A device's name can have a comma only in a file that's edited by hand, where "gpu, usb" is one device.

### Placing copies
- Services take turns from the top row down, on a normal day too. Each outage starts from the normal day, loses one machine, and gives no service more copies than it runs on that day.
- A copy goes to the best-ranked machine that can take it, and a machine with no preference comes after the ranked ones. A tie goes to the most free memory, and then to the first machine.
- The program doesn't look for an arrangement that fits more. So a service that could run anywhere may take the last room on the only machine that a lesser one can use.
- Each service gets all the copies that it can at its turn, even if they're too few for a majority. Those copies hold their memory, and can keep a lesser service down.

### Making room
- **Choosing stops.** Wherever some of a machine's copies have to give way, they're gone through from the top row down, and each is kept that still leaves enough room beside those already kept. The rest stop, even if one is a service's only copy and a copy that's kept is a spare.
- In an outage, a service first takes the free room that it can. If it would still be down, it chooses stops among the marked copies that have a lower level of importance. It makes room only for the copies that bring it up, which is one or a majority, and stops nothing if it can't come up that way.
- Of the machines that could then take it, it picks the one whose most important stopped copy has the lowest level. Ties go to its own ranking, then the least memory stopped, and then the first machine.
- At its own turn, a stopped copy restarts as a lost one does, and may make room too. If its old machine has free room by then, it goes back there before any other, and counts as never stopped.
- Leftover room is open to later rows, even if an earlier row is short of a copy that would fit there. No row gets a second turn.

### Reasons and advice
- A machine's reason is the first that applies of: it's unplugged, it already has a copy, it stopped the copy for another service, it's marked x, it lacks hardware, it has too little memory, and the copy doesn't run on a normal day. The free memory that a reason quotes is what was free at that service's turn, counting the stops made before it, even of a copy that later goes back.
- A majority is counted after the restarts. A service that would be down without its restart counts as up, and is said to be down, or to have no majority, until then. If it ends short of copies, it "regains its majority" or "comes back".
- If a service is down, but could have come up at its turn had every lesser one been marked, a line of advice after its reasons names all that it would have stopped, and where. Each line stands alone, so two may offer the same room, and an earlier row may use your new marks first.
- If those stops would leave too little room at the end of the outage, the line adds "After the restarts, photos on nas would have to stop too." It chooses these stops among the copies that end the outage on that machine and weren't running there at the service's turn, whatever their importance. That includes one that was stopped before that turn and later goes back.

### The plan
- An outage's stops are listed from the top row down, just before its restarts. A copy that restarts is listed there even if its service is still short of copies or down. The copy of the sheet at the end lists "May stop" and a majority where they're yes.
- After its memory, each outage lists the way back, under "When nuc is back, in this order:". That stops each copy that the outage restarted, and starts each that it lost or stopped. With no steps, there's no heading.
- The way back's starts go from the top row down, and a service's own go in the machines' order. A service's stop comes just before its first start.
- A start on the way back that needs room chooses stops among that machine's restarted copies, and those come early, just before it. Stops that come together go from the bottom row up, so the most important service is off for the shortest time.

### The screen
- Away from the side columns, the lines below the grid explain the service's worst case, going by how each outage ends. A tie goes to the normal day and then the first machine. So they can show a case with no gap, though the plan and an outage's own column tell of one.
- An arrow gives the machine's name, or its letter if the name doesn't fit. If any machine is named like another's letter, every arrow gives both, as in → A c.
- Spare width goes first to names and hardware. Then each of these is spelled out if it still fits: the side columns' machines, Copies (#), the machines under Prefers, Importance (Imp.), and Majority (Maj) with May stop (Stop).
- On a narrow screen the hardware column gives way first, if that makes the grid fit. Otherwise whole columns slide under the names to keep the cursor in sight. The lines below the grid get at most a third of the screen. Whatever is cut short ends in an ellipsis.

### Typing
- A bare amount is in megabytes, and 1G is 1024M. The units are M, MB, MiB, G, GB and GiB, in either case, so 2Gi is refused.
- An amount may have up to three decimal places, not counting zeros at its end, so 1.0625G is refused. Part of a megabyte is rounded up for a service and down for a machine.
- On a memory cell, a digit, a point, a comma, a plus or a minus opens the prompt with that key in it. So does any character outside ASCII that isn't a letter, such as − or ½. The prompt then reads or refuses the whole amount.
- In a prompt, Alt-B and Alt-F move by a word, and Alt-D and Alt-Backspace delete one.
- An answer that leaves the sheet as it was isn't an edit, so there's nothing to undo or to save.

### Saving
- A damaged file is reported and left alone, and the program exits with 1.
- A save asks before it overwrites a sheet that something else has changed. Once it has found such a change, the sheet counts as unsaved.
- A save always replaces the plan. The title says so if the plan's file doesn't match the sheet, as after a power cut between the two, but q doesn't ask about that.
- A save that fails may still have replaced the sheet. Unless the file is found as it was, the sheet counts as unsaved, even after an undo, until a save works.
- The folder may be a link, but a sheet that's a link can't be saved, and a plan that's a link out of the folder stops the program from starting.

### Unsaved changes
- After Ctrl-C or a signal, unsaved changes go to unsaved-sheet.json, the draft, or are printed if they can't be written there. They come back at the next start as one edit, however many runs made them. A draft that matches the saved sheet brings nothing back, and quitting removes it.
- Undoing that edit asks first, unless a save has worked since it came back: y drops it, n or Esc keeps it, and another u does nothing. A save that fails part-way hasn't worked.
- If the sheet has been saved without the changes that come back, the first save asks before it overwrites, even if those changes were undone and others made. So does one whose draft doesn't say which sheet it was made from.
- If two windows on one folder are both closed with unsaved changes, the first one's are kept and the second one's are printed. They're lost if its terminal has gone.
