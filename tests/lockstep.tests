test "every answer and every count is the plain version's" (seed: u32) {
  set_time_limit(120s)
  run(seed, 600, false)
}

test "so they are with detailed summaries" (seed: u32) {
  set_time_limit(120s)
  run(seed, 600, true)
}
