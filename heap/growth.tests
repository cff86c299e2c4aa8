test blocks_to_add {
  0, 1, 100   => 1
  10, 1, 100  => 5
  10, 30, 100 => 30
  90, 1, 100  => 10
  90, 10, 100 => 10
  90, 11, 100 => none
}

test is_scattered {
  65_535, 70_000   => false
  65_536, 70_000   => true
  99_999, 200_000  => false
  100_000, 200_000 => true
}

test scattered_batch {
  100, 4096, 409_600       => 65_536
  30_000, 4096, 409_600    => 90_000
  100, 327_680, 409_600    => 81_920
  30_000, 4096, 40_960_000 => 1_280_000
}

test watched_batch {
  :quarter, 100, 8192            => 2048
  :sixty_fourth, 100, 8192       => 2048
  :sixty_fourth, 100, 409_600    => 6400
  :sixty_fourth, 50_000, 409_600 => 50_000
}

test judge_dead {
  0, 0, 0, 100       => :none_queued
  100, 99, 299, 100  => :not_piling_up
  100, 100, 301, 100 => :not_piling_up
  100, 99, 300, 100  => :piling_up
}

test next_share {
  none, :none_queued        => none
  none, :not_piling_up      => :quarter
  none, :piling_up          => :quarter
  :quarter, :not_piling_up  => :quarter
  :quarter, :piling_up      => :eighth
  :sixty_fourth, :piling_up => :sixty_fourth
}

test "each share is half of the one before, down to 1/64" {
  expect Share.all.map(share => 64 >> share.halvings) == [16, 8, 4, 2, 1]
  expect Share.all.map(share => 64 >> share.next.halvings) == [8, 4, 2, 1, 1]
}
