# Home Cluster Failover Sheet

A grid of services against three small computers that shows, for each machine that could fail, what moves, what fits and what stays down.
