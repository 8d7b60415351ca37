test "the two scales are compared step by step" (verdict: Verdict, opinion: Opinion) {
  gap = Int(opinion) - Int(verdict)
  expected: Reading = if gap > 0 { :too_rosy } else if gap < 0 { :too_gloomy } else { :matched }
  expect compare(verdict, opinion, false) == expected
}

test "an occasion is misread if more than half were off in the same direction" {
  expect slant_of([]) is none
  expect slant_of([:too_rosy, :matched]) is none
  expect slant_of([:too_rosy, :too_gloomy]) is none
  expect slant_of([:too_gloomy, :matched, :too_gloomy]) == :gloomy
  expect slant_of([:too_rosy, :agreed_afterward, :agreed_afterward]) == :rosy
}

test "it keeps happening if it's at least twice, and at least half the time" {
  expect pattern_in([]) is none
  expect pattern_in([:rosy])?.keeps_happening == false
  expect pattern_in([:gloomy, none, :gloomy, none])?.keeps_happening == true
  expect pattern_in([:gloomy, none, :gloomy, none, none])?.keeps_happening == false
  expect pattern_in([:gloomy, :rosy, :gloomy, :rosy])
    == Pattern { slant: :rosy, times: 2, keeps_happening: true }
}
