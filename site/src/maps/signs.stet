import ../landforms/place { Kind }

// The sign for each kind of place, as a path that's up to 16 units across.
pub table strokes(kind: Kind) -> Str {
  :peak        => "M-6 5L0 -6L6 5Z"
  :lake        => "M-6 -2q3 -4 6 0t6 0M-6 3q3 -4 6 0t6 0"
  :peninsula   => "M-6 -7v3q0 2.5 4 2a4.2 4.2 0 1 1 0 4q-4 -.5 -4 2v3"
  :pass        => "M-7 -6q7 8 14 0M-7 6q7 -8 14 0"
  :island      => "M-8 4h16M-5 4q5 -13 10 0"
  :gorge       => "M-8 -5h4l3 11h2l3 -11h4"
  :lake_island => "M-6 0a6 6 0 1 1 12 0a6 6 0 1 1 -12 0M-1 0a1 1 0 1 1 2 0a1 1 0 1 1 -2 0"
  :crater      => "M-8 5l4 -10q4 5 8 0l4 10z"
  :nested_pond => "M-8 0a8 8 0 1 1 16 0a8 8 0 1 1 -16 0M-4 0a4 4 0 1 1 8 0a4 4 0 1 1 -8 0M0 0h.1"
}
