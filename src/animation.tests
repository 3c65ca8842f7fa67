test "neighboring ticks get different times, however long the race is" {
  ticks = each(260, 999, 1_000, 123_457, 999_999_999, 10_000_000_001)
  playback = Playback { ticks, beat: 600ms, repeats: true }
  tick = each(0, 1, ticks / 3, ticks - 1)
  (now, next) = (playback.share(tick).to_float(), playback.share(tick + 1).to_float())
  expect now is some(earlier) and next is some(later) and earlier < later
}
