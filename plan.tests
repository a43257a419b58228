test rising_keys {
  :nowhere, 4, 3            => [10, 20, 30, 40]
  :pairs_from_lowest, 7, 3  => [10, 20, 30, 30, 40, 50, 50]
  :pairs_from_highest, 7, 3 => [10, 10, 20, 30, 30, 40, 50]
  :long_runs, 7, 2          => [10, 10, 10, 20, 20, 20, 30]
  :everywhere, 3, 1         => [10, 10, 10]
  :everywhere, 0, 1         => []
}

test scrambled {
  [1, 2]          => [2, 1]
  [1, 2, 3, 4, 5] => [4, 2, 1, 3, 5]
}
