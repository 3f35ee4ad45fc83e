employer,worker,start,end,hours,received,revision
acme,eve,2026-02-01,2026-02-28,390,2026-03-08,
acme,eve,2026-04-01,2026-04-30,120,2026-05-08,
acme,eve,2026-07-01,2026-07-31,80,2026-08-03,
acme,eve,2026-08-01,2026-08-31,60,2026-09-03,
