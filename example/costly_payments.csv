worker,month,amount,received,excused
eve,2026-08,97.50,2026-10-20,yes
bob,2026-08,700,2026-08-07,
bob,2026-08,-17.50,2026-08-15,
bob,2026-08,-17.50,2026-08-15,
