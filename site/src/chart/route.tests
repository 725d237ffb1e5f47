const square = Frame { width: 100, height: 100, middle: vec2(50.0, 50.0), scale: 1.0 }

// A line that's far longer than the frame is cut at its edges, and one that misses it is left out.
expect trace([(-9_000_000, 2000), (9_000_000, 2000)], square) == "M0 20L100 20"
expect trace([(-9000, 2000), (2000, -9000)], square) == "" and trace([(500, 500)], square) == ""

// A route that leaves the frame and comes back takes no short cut.
expect trace([(5000, 1000), (20_000, 1000), (20_000, 9000), (5000, 9000), (5000, 5000)], square)
  == "M50 10L100 10M100 90L50 90L50 50"

expect trace([(0, 0), (40, 0), (80, 0), (120, 0), (160, 0)], square) == "M0 0L1.2 0L1.6 0"
