
2748701207 7702 16 2 4085
