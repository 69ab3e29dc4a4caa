// An entry counts as 128 bytes, and 4 more for each condition. A cache has 64 MiB.
test is_cache_full {
  524_287, 0     => false
  524_288, 0     => true
  262_143, 32    => false
  262_144, 32    => true
  166, 100_000   => false
  167, 100_000   => true
  0, 100_000_000 => true
}
