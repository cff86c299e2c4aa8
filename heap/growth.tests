test blocks_to_add {
  0, 1, 100   => 1
  10, 1, 100  => 5
  10, 30, 100 => 30
  90, 1, 100  => 10
  90, 10, 100 => 10
  90, 11, 100 => none
}
