Outage plan
===========
On a normal day: Nothing is down.
If nuc is lost: 2 services are down (database, films).
If pi is lost: 1 service is down (lights).
If nas is lost: 2 services are down (database, backups).

On a normal day
---------------
Runs as usual:
  dns runs on nuc and pi.
  etcd runs on nuc, pi and nas.
  lights runs on pi.
  passwords runs on nuc.
  database runs on nuc and nas.
  backups runs on nas.
  photos runs on nuc.
  films runs on nuc.
Memory:
  nuc has 1.5G free of 8G.
  pi has 256M free of 2G.
  nas has 2G free of 4G.

If nuc is lost
--------------
Down:
  database is down: it has 1 of 2 copies, on nas, and a majority is 2.
    - nuc is unplugged
    - pi is ruled out by an x
    - nas already has a copy
  films is down, with nowhere to run.
    - nuc is unplugged
    - pi has only 2G in all, and it needs 3G
    - nas has 0M free at its turn, and it needs 3G
Up, but short of copies:
  etcd keeps its majority with 2 of 3 copies, on pi and nas.
    - nuc is unplugged
    - pi already has a copy
    - nas already has a copy
Restarts, in this order:
  dns restarts on nas, and stays up on pi meanwhile.
  passwords restarts on nas, and is down until then.
  photos restarts on nas, and is down until then.
Runs as usual:
  lights stays on pi.
  backups stays on nas.
Memory:
  pi has 256M free of 2G.
  nas has 0M free of 4G.
When nuc is back, in this order:
  Stop dns on nas.
  Start dns on nuc.
  Start etcd on nuc.
  Stop passwords on nas.
  Start passwords on nuc.
  Start database on nuc.
  Stop photos on nas.
  Start photos on nuc.
  Start films on nuc.

If pi is lost
-------------
Down:
  lights is down, with nowhere to run.
    - nuc has no zigbee
    - pi is unplugged
    - nas has no zigbee
Up, but short of copies:
  etcd keeps its majority with 2 of 3 copies, on nuc and nas.
    - nuc already has a copy
    - pi is unplugged
    - nas already has a copy
Restarts, in this order:
  dns restarts on nas, and stays up on nuc meanwhile.
Runs as usual:
  passwords stays on nuc.
  database stays on nuc and nas.
  backups stays on nas.
  photos stays on nuc.
  films stays on nuc.
Memory:
  nuc has 1.5G free of 8G.
  nas has 1.75G free of 4G.
When pi is back, in this order:
  Stop dns on nas.
  Start dns on pi.
  Start etcd on pi.
  Start lights on pi.

If nas is lost
--------------
Down:
  database is down: it has 1 of 2 copies, on nuc, and a majority is 2.
    - nuc already has a copy
    - pi is ruled out by an x
    - nas is unplugged
  backups is down, with nowhere to run.
    - nuc has no disks
    - pi has no disks
    - nas is unplugged
Up, but short of copies:
  etcd keeps its majority with 2 of 3 copies, on nuc and pi.
    - nuc already has a copy
    - pi already has a copy
    - nas is unplugged
Runs as usual:
  dns stays on nuc and pi.
  lights stays on pi.
  passwords stays on nuc.
  photos stays on nuc.
  films stays on nuc.
Memory:
  nuc has 1.5G free of 8G.
  pi has 256M free of 2G.
When nas is back, in this order:
  Start etcd on nas.
  Start database on nas.
  Start backups on nas.

The sheet that this plan is for
-------------------------------
Machines:
  nuc: 8G, has gpu
  pi: 2G, has zigbee
  nas: 4G, has disks
Services, in the order that they start:
  dns: critical, 2 copies of 256M, nuc second, pi first, nas third
  etcd: critical, 3 copies of 512M, needs a majority
  lights: high, 1 copy of 1G, needs zigbee
  passwords: high, 1 copy of 256M, nuc first, nas second
  database: high, 2 copies of 1G, needs a majority, nuc first, never on pi, nas second
  backups: normal, 1 copy of 512M, needs disks
  photos: normal, 1 copy of 1.5G, nuc first, nas second
  films: low, 1 copy of 3G, nuc first
