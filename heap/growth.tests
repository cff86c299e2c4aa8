test blocks_to_add {
  0, 1, 100   => 1
  10, 1, 100  => 5
  10, 30, 100 => 30
  90, 1, 100  => 10
  90, 10, 100 => 10
  90, 11, 100 => none
}

test is_scattered {
  65_535, 70_000   => false
  65_536, 70_000   => true
  99_999, 200_000  => false
  100_000, 200_000 => true
}

test scattered_batch {
  100, 4096, 409_600       => 65_536
  30_000, 4096, 409_600    => 90_000
  100, 327_680, 409_600    => 81_920
  30_000, 4096, 40_960_000 => 1_280_000
}

test watched_batch {
  2, 100, 8192       => 2048
  6, 100, 8192       => 2048
  6, 100, 409_600    => 6400
  6, 50_000, 409_600 => 50_000
}

test judge_queue {
  0, 0, 0, 100       => :nothing
  100, 99, 299, 100  => :few_batches
  100, 100, 301, 100 => :few_batches
  100, 99, 300, 100  => :many_batches
}

test next_share {
  none, :nothing      => none
  none, :few_batches  => 2
  none, :many_batches => 2
  2, :few_batches     => 2
  2, :many_batches    => 3
  6, :many_batches    => 6
}
