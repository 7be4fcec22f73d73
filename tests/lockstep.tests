test "every answer and every count is the plain version's" (seed: u32) {
  set_time_limit(120s)
  run(seed, 600, Setup {})
}

test "so they are with detailed summaries" (seed: u32) {
  set_time_limit(120s)
  run(seed, 600, Setup { detailed_summaries: true })
}

test "so they are while the share changes" (seed: u32) {
  set_time_limit(120s)
  run(seed, 600, Setup { detailed_summaries: each(false, true), changes_share: true })
}
