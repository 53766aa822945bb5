Moving
  Arrows or h j k l   Move. So do Home, End, Page Up and Page Down.

Editing
  Enter or Space      Edit a name, memory or hardware, or step another cell.
  1 2 3  x  0         Under Prefers: its choice of machine, never, or unranked.
  y  n                Under Majority or May stop: yes or no.
  a  d  u             Add a service, delete one, or undo.
  [  ]                Start it earlier or later among those as important.

Reading the side columns
  ok                  It runs all its copies, and nothing moves.
  → B                 Its lost or stopped copy restarts on machine B.
  2/3                 It's up, with two of its three copies.
  DOWN                It has no copy, or no majority. The reasons are below.
  ●  ○  +             In the grid: a copy that runs, is lost, or is restarted.
  □                   A copy that's stopped, to make room for another service.

The plan
  p                   Read what to expect in each outage.
  s                   Save the sheet, and write the plan beside it.
  q                   Quit.
