test Spacing.of {
  3ms, 1ms        => :usual
  3001us, 1ms     => :short_pause
  1s, 1ms         => :short_pause
  1000001us, 1ms  => :gap
  30s, 10s        => :usual
  30000001us, 10s => :gap
}
