# Mine airflow change sessions

A server where mine planners try doors, fans and new tunnels in private, and commit a plan only if every working area still gets its air.
