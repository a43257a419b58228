test rising_keys {
  :roomy, :nowhere, 4, 3            => [10, 20, 30, 40]
  :roomy, :pairs_from_lowest, 7, 3  => [10, 20, 30, 30, 40, 50, 50]
  :roomy, :pairs_from_highest, 7, 3 => [10, 10, 20, 30, 30, 40, 50]
  :roomy, :page_runs, 5, 2          => [10, 10, 20, 20, 30]
  :roomy, :long_runs, 7, 2          => [10, 10, 10, 20, 20, 20, 30]
  :roomy, :everywhere, 3, 1         => [10, 10, 10]
  :roomy, :everywhere, 0, 1         => []
  :packed, :nowhere, 4, 3           => [0, 1, 2, 3]
  :packed, :long_runs, 4, 2         => [0, 0, 0, 1]
}

test scrambled {
  [1, 2]          => [2, 1]
  [1, 2, 3, 4, 5] => [4, 2, 1, 3, 5]
}
