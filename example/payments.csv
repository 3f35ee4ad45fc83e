worker,month,amount,received,excused
bob,2026-08,700,2026-08-07,
bob,2026-09,500,2026-08-14,
cy,2026-07,19.50,2026-07-24,
bob,2026-08,-17.50,2026-08-15,
