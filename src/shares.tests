test divide {
  12, [300, 100]   => [9, 3]
  12, [1000, 1, 1] => [10, 1, 1]
  12, [2, 0, 3]    => [2, 0, 3]
  2, [1, 0, 1, 99] => [1, 0, 1, 0]
  3, [5, 5]        => [2, 1]
  0, [5]           => [0]
  4, []            => []
}
