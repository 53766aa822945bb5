# Notes

## Open questions
SPEC.md is silent on these. Each has the answer that the program gives today.

- **May an important service push out a lesser one that's still running?** No. The spec restarts only displaced services, so a critical one can stay down while a low one keeps its memory.
- **Is a majority counted before or after the restarts?** After. A service with two copies that loses one is up if that copy restarts elsewhere, and the plan says that it's down until then. Some real clusters can't take a new member once they've lost their majority.
- **Does a second copy of an important service come before the only copy of a lesser one?** Yes. Each service gets all the copies it can before the next has its turn, even if they're too few for a majority.
- **Can two services share one piece of hardware?** Yes. It stays with its machine, and any number of services there may use it.

## Rules that must always hold
1. No machine is ever given more than its memory.
2. Two copies of a service never share a machine, and no copy runs on a machine that's unplugged, that I marked x or that lacks its hardware.
3. A service that needs a majority is down with half or fewer of its copies. Any other is down only with none.
4. Whenever a service is short of copies, I'm told for each machine why it can't take one, and the reason is true.
5. An outage moves only what was on the lost machine, and nothing is restarted in room that a more important service needed.
6. The plan that I save is the one that I saw, and saving never damages my sheet.
