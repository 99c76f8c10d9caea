# Fan Zone Failover Planner

An HTTP service on Postgres. When a datacenter's fan zone dies, it raises the fans in neighbouring zones to cover the loss.
