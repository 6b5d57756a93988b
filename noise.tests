// A recording's scores seldom tie exactly, so ties are tested here, on the rule itself.
test first_lowest {
  [0.0]                       => 0
  [0.0, 0.0, 0.0]             => 0
  [0.0, -3.0, -1.0, -3.0]     => 1
  [0.0, 5.0, -2.0, -2.0, 1.0] => 2
  [0.0, -1.0, -1.0, -1.5]     => 3
}
