const usual = Cooling { read_c: 1450, read_at: 100, rate: 10 }

expect usual.predicted(100) == 1450
expect usual.predicted(101) == 1449.8
expect usual.predicted(400) == 1400

// Iron that's too hot comes into range, and iron that's too cold was last in it before the reading.
expect usual.window(1400, 1440) == Window { opens: 160, closes: 400 }
expect usual.window(1460, 1470) == Window { opens: -20, closes: 40 }

test "a window's ends are rounded inward" {
  // At 7 degrees a minute, 1440 comes after 85.7 seconds, and 1400 after 428.6.
  slower = Cooling { ..usual, rate: 7 }
  expect slower.window(1400, 1440) == Window { opens: 186, closes: 528 }
  expect slower.window(1440, 1440) == Window { opens: 186, closes: 185 }
}
