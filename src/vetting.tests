import ./attendant { check_unhurried_win, check_win_by_heart }
import ./helpers { dealt, summit }

test "with more patience, any summit can still be won at 5 seconds a coat" (seed: u32) {
  set_time_limit(120s)
  extra = each(1, 25)
  for difficulty in Difficulty.all { check_unhurried_win(dealt(summit(seed, difficulty, extra))) }
}

test "with less patience, each of summits 0 to 49 is refused, or can be won on the real rail" {
  set_time_limit(120s)
  (difficulty, extra) = (each(Difficulty.all), each(-5, -10, -15, -20, -25))
  games = List
    .filled_by(50, seed => deal_or_refuse(summit(u32(seed), difficulty, extra)))
    .filter_map(game => game)
  expect if extra >= -10 { games.size == 50 } else { games.size > 0 }
  for game in games { check_win_by_heart(game) }
}

test "any summit with any patience is refused, or can be won on the real rail" (
  seed: u32,
  difficulty: Difficulty,
  extra: ExtraPatience,
) {
  set_time_limit(120s)
  if deal_or_refuse(summit(seed, difficulty, extra)) is some(game) { check_win_by_heart(game) }
}

test "a summit that the search gives up on is dealt, if it's dealt with less patience" {
  set_time_limit(120s)
  (seed, least) = each((u32(123), -24), (u32(2346), -19))
  refused = List
    .filled_by(51, n => n - 25)
    .filter(extra => deal_or_refuse(summit(seed, :ordinary, extra)) is none)
  expect refused == List.filled_by(least + 25, n => n - 25)
}

test "a win that's borrowed from two seconds less patience wins on the real rail" {
  set_time_limit(120s)
  (seed, difficulty, extra) =
    each((u32(3217), Difficulty.ordinary, -16), (u32(549), Difficulty.hard, -18))
  for tried in [extra, extra - 1] {
    expect not finds_direct_win(Game.new(summit(seed, difficulty, tried)))
  }

  check_win_by_heart(dealt(summit(seed, difficulty, extra)))
}
