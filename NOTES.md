# Notes

## Open questions
SPEC.md is silent on these. Each has the answer that the program gives today.

- **May an important service push out a lesser one that's still running?** No. The spec restarts only displaced services, so a critical one can stay down while a low one keeps its memory.
- **Is a majority counted before or after the restarts?** After. A service with two copies that loses one is up if that copy restarts elsewhere, and the plan says that it's down until then. Some real clusters can't take a new member once they've lost their majority.
- **Does a second copy of an important service come before the only copy of a lesser one?** Yes. Each service gets all the copies it can before the next has its turn, even if they're too few for a majority. So a database that can start only one of its three copies is down, and that copy can still keep a lesser service down too. The alternative is to start none of them.
- **Can two services share one piece of hardware?** Yes. It stays with its machine, and any number of services there may use it.
- **Should the program look for an arrangement that fits more?** It doesn't. A service that could run anywhere may take the last room on the only machine that a lesser one can use. A preference or an x moves it.
- **What if two windows on one folder are both closed with unsaved changes?** The first one's are kept. The second one's are printed, so they're lost if its terminal has gone. The alternative is a draft for each window, and a way to choose among them.
- **May a device's name have a comma in it?** Only in a file that's edited by hand. "gpu, usb" is then one device, though it looks like two and a service that needs gpu is told there's none. The alternative is to call such a file damaged.
- **Should Alt work in a prompt?** It doesn't. Alt and a letter arrive as Esc and that letter, so Alt-D cancels the prompt and deletes the service under the cursor, which u undoes. The alternative loses a key that's typed just after Esc.

## Rules that must always hold
1. No machine is ever given more than its memory.
2. Two copies of a service never share a machine, and no copy runs on a machine that's unplugged, that I marked x or that lacks its hardware.
3. A service that needs a majority is down with half or fewer of its copies. Any other is down only with none.
4. Whenever a service is short of copies, I'm told for each machine why it can't take one, and the reason is true.
5. An outage moves only what was on the lost machine, and nothing is restarted in room that a more important service needed.
6. The plan that I save is the one that I saw, and saving never damages my sheet.

## Other rules
- There are four levels of importance: critical, high, normal and low. The grid keeps its rows in that order, and services start from the top down, on a normal day too.
- A service has one to three copies, and its memory is what each copy needs.
- A copy goes to the best-ranked machine that can take it, and a machine with no preference comes after the ranked ones. A tie goes to the most free memory, and then to the first machine. Each service takes its pick in turn, so another arrangement might fit more.
- Each outage starts from the normal day, and only one machine is lost at a time.
- A machine's reason is the first that applies of: it's unplugged, it already has a copy, it's marked x, it lacks hardware, and it has too little memory. The free memory that a reason quotes is what was free at that service's turn.
- A bare amount is in megabytes, and 1G is 1024M. Part of a megabyte is rounded up for a service and down for a machine. All of a machine's memory is open to services, so leave out what its system uses.
- Names are compared without regard to case. Two services can't share one, and nor can two machines. A service needs all the hardware that it lists.
- An arrow gives the machine's name, or its letter if the name doesn't fit. If any machine is named like another's letter, every arrow gives both, as in → A c.
- On a narrow screen the hardware column gives way first, if that makes the grid fit. Otherwise whole columns slide under the names to keep the cursor in sight. A cell that's cut short ends in an ellipsis.
- Away from the side columns, the lines below the grid explain the service's worst case.
- A new sheet has three machines of 8G and no services. A damaged file is reported and left alone, and the program exits with 1.
- A save asks before it overwrites a sheet that something else has changed. Once it has found such a change, the sheet counts as unsaved. A save always replaces the plan. The title says so if the plan's file doesn't match the sheet, as after a power cut between the two.
- A save that fails may still have replaced the sheet. Unless the file is found as it was, the sheet counts as unsaved, even after an undo, until a save works.
- After Ctrl-C or a signal, unsaved changes go to unsaved-sheet.json, and come back at the next start as one edit that can be undone. If they can't be written there, they're printed.
- If the sheet has been saved without the changes that come back, the first save asks before it overwrites, even if those changes were undone and others made. So does one whose draft doesn't say which sheet it was made from.
