employer,worker,start,end,hours,received,revision
acme,ann,2026-01-01,2026-01-31,200,2026-02-10,
acme,ann,2026-02-01,2026-02-28,190,2026-03-10,
acme,ann,2026-03-01,2026-03-31,210,2026-04-10,
acme,ann,2026-04-01,2026-04-30,120,2026-05-10,
acme,ann,2026-07-27,2026-08-02,42,2026-08-07,
acme,bob,2026-01-01,2026-01-31,160,2026-02-10,
acme,bob,2026-02-01,2026-02-28,150,2026-03-10,
bolt,bob,2026-05-01,2026-05-31,140,2026-08-03,
bolt,cy,2026-01-01,2026-01-31,170,2026-02-12,
bolt,cy,2026-02-01,2026-02-28,160,2026-03-12,
bolt,cy,2026-05-01,2026-05-31,88,2026-06-12,
bolt,cy,2026-05-01,2026-05-31,48,2026-07-20,1
bolt,dee,2026-06-29,2026-07-12,84,2026-07-20,
