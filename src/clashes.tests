test numbered {
  []                         => []
  ["A", "B", "a"]            => ["A", "B", "a"]
  ["A", "B", "A", "B", "A"]  => ["A", "B", "A #2", "B #2", "A #3"]
  ["A", "A", "A #2"]         => ["A", "A #3", "A #2"]
  ["A #3", "A", "A", "A"]    => ["A #3", "A", "A #2", "A #4"]
  ["A", "A", "A #2", "A #2"] => ["A", "A #3", "A #2", "A #2 #2"]
}
