expect Breaks.new([3.0, 9.0, 0.0, -1.0, 2.0, -0.0, 3.0, 5.0], -1.0, 5.0).positions
  == [0.0, 2.0, 3.0]

expect Breaks.new([F64.infinity(), 1.0], 0.0, F64.infinity()).positions == [1.0]
