import ../story/samples { log_of }

const neighbors =
  log_of([("Aunt Agatha’s Washtub", :lake, 20), ("Uncle Osbert’s Nightcap", :peak, 500)])

expect arrange(neighbors, [], 30).map(label => label.side) == [:below, :below]
expect arrange(neighbors, [], 10).map(label => label.side) == [:below, :above]
expect arrange(neighbors, [Cell { x: 1, y: 1 }], 30).map(label => label.side) == [:above, :below]
