# Notes

## Open questions
Each has the answer that the program gives today.

- **Should being down until a restart count towards a service's worst case?** Away from the side columns, the lines below the grid go by how each outage ends, and a tie goes to the normal day and then the first machine. So they can show a case with no gap, though the plan and that outage's own column tell of one.

## Rules that must always hold
1. No machine is ever given more than its memory.
2. Two copies of a service never share a machine, and no copy runs on a machine that's unplugged, that I marked x or that lacks its hardware.
3. A service that needs a majority is down with half or fewer of its copies. Any other is down only with none.
4. Whenever a service is short of copies, I'm told for each machine why it can't take one, and the reason is true.
5. An outage moves only what was on the lost machine and what's stopped to make room. Nothing is restarted in room that a more important service needed and could have had at its turn.
6. The plan that I save is the one that I saw, and saving never damages my sheet.
7. An outage stops a copy only if I marked it, and only for a more important service that would otherwise be down, and that ends the outage up on that machine.
8. If I follow a plan in order, through its stops, its restarts and the way back, no machine is ever over its memory and no two copies of a service meet.
9. "May stop" never changes the normal day.
10. After the last step of the way back, the copies that run are exactly those of a normal day, each on its usual machine.
11. A copy that ends the outage where it began gets no step on the way back.
12. What I type for an amount or in a prompt is never silently taken as something else.
13. I'm told of every service that's down for any part of an outage.
14. Stopping all that a line of advice names always leaves room once the restarts are done.

## Other rules
- There are four levels of importance: critical, high, normal and low. The grid keeps its rows in that order, and services start from the top down, on a normal day too.
- A service that's made more important goes to the bottom of its new level, and one that's made less important goes to the top. So changing a level and changing it back can move the row, and change which service is down.
- A service has one to three copies, and its memory is what each copy needs.
- A copy goes to the best-ranked machine that can take it, and a machine with no preference comes after the ranked ones. A tie goes to the most free memory, and then to the first machine. Each service takes its pick in turn, and the program doesn't look for an arrangement that fits more. So one that could run anywhere may take the last room on the only machine that a lesser one can use.
- Each service gets all the copies that it can before the next has its turn, even if they're too few for a majority. Those copies hold their memory, and can keep a lesser service down.
- A majority is counted after the restarts. A service that would be down without its restart counts as up, and the plan and the lines below the grid say that it's down, or has no majority, until then. If it ends short of copies, it "regains its majority" or "comes back".
- Hardware stays with its machine, and any number of services there may use it.
- Each outage starts from the normal day, and only one machine is lost at a time.
- "May stop" is no for a new service, and in a sheet or a draft that doesn't have the cell. The plan lists it where it's yes, as it does a majority.
- In an outage, a service first takes the free room that it can. If it would still be down, it may stop copies of services that are marked "May stop" and have a lower level of importance. It makes room only for the copies that bring it up, which is one or a majority. If it can't come up that way, it stops nothing.
- On a machine, it goes through the copies that it may stop from the top row down, and keeps each that still leaves enough room beside those already kept. The rest stop, even if one is a service's only copy and a copy that's kept is a spare.
- Of the machines that could then take it, it chooses the one whose most important stopped copy has the lowest level. Ties go to its own ranking, then the least memory stopped, and then the first machine.
- At its own turn, a stopped copy restarts as a lost one does, and may make room too. If its old machine has free room by then, it goes there before any other. A copy that ends where it began counts as never stopped. Leftover room is open to later rows, even if an earlier row is short of a copy that would fit there, since earlier rows get no second turn.
- In an outage, no service gets more copies than it runs on a normal day.
- The plan lists an outage's stops, from the top row down, just before its restarts. A copy that restarts is listed there even if its service is still short of copies or down.
- If a service is down, but could have come up at its turn had every lesser one been marked, a line after its reasons names all that it would have stopped, and where. That line takes the machines as they were at the service's turn. Once you mark what it names, an earlier row may use those marks first.
- If stopping those would leave too little room at the end of the outage, the line has a second sentence: "After the restarts, photos on nas would have to stop too." It goes through the copies that end the outage on that machine and weren't running there at the service's turn, from the top row down, and keeps each that still leaves enough room beside those already kept. It names the rest, whatever their importance. A copy that was stopped before that turn and later goes back is one of those that it goes through.
- After its memory, each outage's part of the plan lists the way back, under "When nuc is back, in this order:". It stops each copy that the outage restarted, and starts each that it lost or stopped. An outage with no steps has no such heading, and nor has the normal day.
- The way back's starts go from the top row down, and a service's own go in the machines' order. A service's stop comes just before its first start, unless an earlier row's start needs its room, and then it comes just before that one. Stops that come together go from the bottom row up, so the most important service is off for the shortest time.
- If a start on the way back needs room, the restarted copies on that machine are gone through from the top row down, and each is kept that still leaves enough room. The rest stop early. So a more important service stays on, though a lesser one is then off for longer.
- A machine's reason is the first that applies of: it's unplugged, it already has a copy, it stopped the copy for another service, it's marked x, it lacks hardware, it has too little memory, and the copy doesn't run on a normal day. The free memory that a reason quotes is what was free at that service's turn, counting the stops made before it, even of a copy that later goes back.
- A bare amount is in megabytes, and 1G is 1024M. Part of a megabyte is rounded up for a service and down for a machine. All of a machine's memory is open to services, so leave out what its system uses.
- An amount may have up to three decimal places, not counting zeros at its end. One with more, such as 1.0625G, is refused and never rounded. The units are M, MB, MiB, G, GB and GiB, in either case, so 2Gi is refused too.
- On a memory cell, a digit, a point, a comma, a plus or a minus opens the prompt with that key in it. So does any character outside ASCII that isn't a letter, such as − or ½. The prompt then reads or refuses the whole amount.
- Names are compared without regard to case. Two services can't share one, and nor can two machines. A service needs all the hardware that it lists.
- A device's name can have a comma in it only in a file that's edited by hand. "gpu, usb" is then one device.
- An arrow gives the machine's name, or its letter if the name doesn't fit. If any machine is named like another's letter, every arrow gives both, as in → A c.
- Where there's no room for the full headings, Copies is headed # and May stop is headed Stop.
- On a narrow screen the hardware column gives way first, if that makes the grid fit. Otherwise whole columns slide under the names to keep the cursor in sight. A cell that's cut short ends in an ellipsis.
- Away from the side columns, the lines below the grid explain the service's worst case.
- A new sheet has three machines of 8G and no services. A damaged file is reported and left alone, and the program exits with 1.
- A save asks before it overwrites a sheet that something else has changed. Once it has found such a change, the sheet counts as unsaved. A save always replaces the plan. The title says so if the plan's file doesn't match the sheet, as after a power cut between the two, but q doesn't ask about that.
- The folder may be a link, but a sheet that's a link can't be saved, and a plan that's a link out of the folder stops the program from starting.
- A save that fails may still have replaced the sheet. Unless the file is found as it was, the sheet counts as unsaved, even after an undo, until a save works.
- After Ctrl-C or a signal, unsaved changes go to unsaved-sheet.json, and come back at the next start as one edit that can be undone. That undo asks first, unless a save has worked since they came back: y drops them, n or Esc keeps them, and another u does nothing. A save that fails part-way hasn't worked. If they can't be written to that file, they're printed.
- If two windows on one folder are both closed with unsaved changes, the first one's are kept and the second one's are printed. They're lost if its terminal has gone.
- If the sheet has been saved without the changes that come back, the first save asks before it overwrites, even if those changes were undone and others made. So does one whose draft doesn't say which sheet it was made from.
