# Reviews

## 2027-01-07, a second review, of the program at 903f985
**One bug found**, in typing an amount. The cases after it follow the rules as written, and are for the owner to decide.

### The bug
**`.5G` typed on a memory cell is stored as 5G.**
- **Input:** in the example, move to pi's memory, type `.5G`, and press Enter and `s`.
- **The right answer:** 512M, or else a refusal. The bottom line says to type an amount there, and the program reads the same `.5G` as 512M if the prompt was opened with Enter first.
- **What it did:** it dropped the point with no message, showed 5G in the prompt and the cell, and saved `"memory_mb": 5120`. The forecast then restarts films (3G) on pi if nuc is lost, though pi was given half a gigabyte. A service's cell does the same: `.5G` on films makes it 5G, and down on a normal day.

### What I tried
The review below covered the forecast, so I looked mostly at input, editing and the plan's words. All of it was on the built program, through a terminal.
- 600 drawn editing sessions against my own model of the keys, with prompts, dialogs, pages, undos and saves, each interrupted and reopened twice. Half had their keys sent in one burst, and half were resized as they ran. Every saved sheet and draft matched.
- 26 ways to write an amount, both in the prompt and straight on the cell, and 39 function keys, control keys and terminal replies, in the grid and in a prompt.
- Ctrl-Z followed by `fg`, `bg`, `kill`, leaving the shell or closing the terminal. Also a signal while the terminal is stalled, and 540 closes with keys still waiting, some with SIGHUP ignored. Each kept the unsaved changes. SIGUSR1, SIGUSR2, SIGALRM and SIGXCPU don't, but nothing would normally send those.
- 24 hand edits of the sheet, such as a repeated key, an unknown key or the same content twice. Also odd folder names, a folder inside another, and one removed or renamed while open.
- Scrolling through the whole plan on screens from 33 to 200 columns wide, and long names in the lines below the grid.

### For the owner to decide
Worst first. Each forecast is for the loss of nuc. "On nuc" means that nuc is its first choice, and "marked" that May stop is yes.

1. **Should a service that ends short of copies be called "down until then" too?** nuc has 8G, pi 2G and nas 4G. lights (critical, 1G, x on pi) is on nuc, films (high, 4G, marked) is on nas, and etcd (normal, 3 copies of 2G, majority) runs on nuc and pi. The plan says "etcd keeps its majority with 2 of 3 copies" and "A copy of etcd restarts on nas.". But until that restart etcd has 1 of 3, and is down. Likewise photos in the ticket's case 5 has no copy at all until its restart, and the plan says only that it "is up with 1 of 2 copies". The notes count after the restarts, but a service that gets all its copies back is warned of that gap, so these read as if they had none.
2. **Should a spare copy be stopped before a service's only one?** Each machine has 4G. lights (critical, 2G, x on pi) is on nuc. Below it, both low and marked, are dns (2 copies of 2G, on pi and nas) and then films (2G, only allowed on nas). films is stopped and stays down, though stopping dns on nas would keep all three up. The notes keep the higher row, and nothing points out the choice.
3. **Should changing a level and changing it back keep the row's place?** nuc has 8G and nas 4G. photos and then wiki are normal, 3G and on nuc, with an x on pi, so photos restarts and wiki is down. Type `4` and then `3` under photos's importance. Every cell that was typed is as before, but photos is now below wiki, and it's the one that's down. The notes don't say where a row goes when its level changes.
4. **Should there be a redo, or a question before recovered changes go for good?** Add a service, press Ctrl-C and reopen. One `u` too many drops all of the recovered work, and the title says "saved". No key brings it back, and `q` removes the draft without asking.
5. **Should a comma in a device's name be refused in the file?** Give pi the hardware `["zigbee, usb"]` by hand, which the notes make one device. The grid shows "zigbee, usb", just as it would for two, while lights is down because "pi has no zigbee". Pressing Enter twice on that cell splits it, and lights comes up.
6. **Should more amounts be read?** `1.0625G`, which is exactly 1088M, is refused, as are `2Gi` and `512Mi`. Each gets "Type an amount of 1M or more", which doesn't say what's wrong. The notes don't give the limit of three decimal places.

## 2027-01-07, of the program at 2aa43e7
**No bug found.** Some cases follow the rules as written but could hurt a user. They're listed below for the owner to decide.

### What I tried
All of it was on the built program, through a terminal.
- About 32,000 drawn sheets of up to 14 services, nearly all with stops, against a model that I wrote from the notes. The saved plans' stops, restarts and services that are down all matched. Following each plan never overfilled a machine or put two copies together, and ended on a normal day. No stop on the way back could have waited past the next start.
- Amounts of 2^63 − 1 megabytes, plan lines taller than the screen, and 10,000 services with a plan of 47 MB, which opened and saved in 1.4 s.
- Wide characters and emoji in names, pasted text, odd amounts, typing over a cell twice, and screens from 0 by 0 up.
- Four signals, and closing the terminal in a prompt, a dialog or the plan, or while it's drawing. Each kept the unsaved changes.
- A sheet that's cut short, misspelled, changed while open or reached through a link, an empty draft, and two windows on one folder.

### For the owner to decide
Worst first. In 3 to 6, nuc has 8G, pi has 4G, and each result is for the loss of nuc. "On nuc" means that nuc is its first choice, and "marked" that May stop is yes.

1. **Should a second window's unsaved changes be kept too?** Open one folder in two windows, edit in each, and close both terminals. The first one's changes are kept. The second one's are "printed", as the notes say, but to a terminal that's gone. So they're lost, and the next start doesn't mention them.
2. **Should Alt and a letter be ignored in a prompt?** In the example, press Enter on lights, then Home and Alt-D, as if to delete the word, and type `nodes`. The prompt closes, lights and passwords are deleted, and the `s` saves that. `q` then asks nothing, and both are gone for good. The notes give the first deletion, which `u` undoes, but the rest of the typing runs as commands too.
3. **Should "would make room" be true at the end of the outage?** nas has 4G, and every service has an x on pi. On nuc are lights (critical, 3G) and photos (normal, 2G). films (low, 2G) is on nas, unmarked. The plan says of lights "Stopping films on nas would make room.", and then restarts photos on nas. Someone who follows the plan, stops films and starts lights has 5G on nas. The line is true at lights's turn, as the notes say, but the plan doesn't say that photos would have to give way too.
4. **May a stopped copy lose its place to one of the same importance?** nas has 5G, and every service has an x on pi. On nuc are lights (critical, 1G), database (high, 2G) and wiki (low, 2G). Below them, on nas and marked, are films (low, 4G) and games (low, 1G). The plan says "Stop games on nas for lights.", and games stays down. But stopping films alone leaves room for lights, database and games, so in effect games gives way to wiki. That follows from "leftover room is open to later rows", but rule 7 reads as if it couldn't happen.
5. **Should the plan say when another choice of machine would keep a service up?** nas has 4G. On nuc are web (critical, 3G) and lights (high, 3G, with an x on nas). web restarts on pi, and lights is down while all of nas is free. The notes allow that, but nothing hints that ranking nas for web would keep both up.
6. **Should a copy with no majority keep its memory?** nas has 4G, and every service has an x on pi. db (high, 2 copies of 3G, majority, unmarked) runs on nuc and nas, and photos (normal, 2G) is on nuc. Both are down, photos only because db's last copy holds 3G. The notes allow that, but the plan doesn't point it out.
7. **Should the plan's file be looked after like the sheet?** Add a line to outage-plan.txt, and `s` removes it without asking. Or change the sheet by hand, open it and press `q`: it quits without asking, and leaves the old plan to be printed. In both, only the title's "plan not saved" warns of it.
8. **Should a file that's a link work?** If failover-sheet.json is a link to another file in the same folder, it opens and can be edited, but a save fails with "access is denied". If outage-plan.txt is a link out of the folder, the program won't start. Nothing is damaged, and a link to the whole folder works.
