# Reviews

## 2027-01-07, of the program at 2aa43e7
**No bug found.** Some cases follow the rules as written but could hurt a user. They're listed below for the owner to decide.

### What I tried
All of it was on the built program, through a terminal.
- About 32,000 drawn sheets of up to 14 services, nearly all with stops, against a model that I wrote from the notes. The saved plans' stops, restarts and services that are down all matched. Following each plan never overfilled a machine or put two copies together, and ended on a normal day. No stop on the way back could have waited past the next start.
- Amounts of 2^63 − 1 megabytes, plan lines taller than the screen, and 10,000 services with a plan of 47 MB, which opened and saved in 1.4 s.
- Wide characters and emoji in names, pasted text, odd amounts, typing over a cell twice, and screens from 0 by 0 up.
- Four signals, and closing the terminal in a prompt, a dialog or the plan, or while it's drawing. Each kept the unsaved changes.
- A sheet that's cut short, misspelled, changed while open or reached through a link, an empty draft, and two windows on one folder.

### For the owner to decide
Worst first. In 3 to 6, nuc has 8G, pi has 4G, and each result is for the loss of nuc. "On nuc" means that nuc is its first choice, and "marked" that May stop is yes.

1. **Should a second window's unsaved changes be kept too?** Open one folder in two windows, edit in each, and close both terminals. The first one's changes are kept. The second one's are "printed", as the notes say, but to a terminal that's gone. So they're lost, and the next start doesn't mention them.
2. **Should Alt and a letter be ignored in a prompt?** In the example, press Enter on lights, then Home and Alt-D, as if to delete the word, and type `nodes`. The prompt closes, lights and passwords are deleted, and the `s` saves that. `q` then asks nothing, and both are gone for good. The notes give the first deletion, which `u` undoes, but the rest of the typing runs as commands too.
3. **Should "would make room" be true at the end of the outage?** nas has 4G, and every service has an x on pi. On nuc are lights (critical, 3G) and photos (normal, 2G). films (low, 2G) is on nas, unmarked. The plan says of lights "Stopping films on nas would make room.", and then restarts photos on nas. Someone who follows the plan, stops films and starts lights has 5G on nas. The line is true at lights's turn, as the notes say, but the plan doesn't say that photos would have to give way too.
4. **May a stopped copy lose its place to one of the same importance?** nas has 5G, and every service has an x on pi. On nuc are lights (critical, 1G), database (high, 2G) and wiki (low, 2G). Below them, on nas and marked, are films (low, 4G) and games (low, 1G). The plan says "Stop games on nas for lights.", and games stays down. But stopping films alone leaves room for lights, database and games, so in effect games gives way to wiki. That follows from "leftover room is open to later rows", but rule 7 reads as if it couldn't happen.
5. **Should the plan say when another choice of machine would keep a service up?** nas has 4G. On nuc are web (critical, 3G) and lights (high, 3G, with an x on nas). web restarts on pi, and lights is down while all of nas is free. The notes allow that, but nothing hints that ranking nas for web would keep both up.
6. **Should a copy with no majority keep its memory?** nas has 4G, and every service has an x on pi. db (high, 2 copies of 3G, majority, unmarked) runs on nuc and nas, and photos (normal, 2G) is on nuc. Both are down, photos only because db's last copy holds 3G. The notes allow that, but the plan doesn't point it out.
7. **Should the plan's file be looked after like the sheet?** Add a line to outage-plan.txt, and `s` removes it without asking. Or change the sheet by hand, open it and press `q`: it quits without asking, and leaves the old plan to be printed. In both, only the title's "plan not saved" warns of it.
8. **Should a file that's a link work?** If failover-sheet.json is a link to another file in the same folder, it opens and can be edited, but a save fails with "access is denied". If outage-plan.txt is a link out of the folder, the program won't start. Nothing is damaged, and a link to the whole folder works.
