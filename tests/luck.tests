// Whether a predictor that's only ever right by chance can spoil the blend.
import random
import ../helpers { play, weight }
import ../panel { Loss, Panel }

test "one lucky round doesn't hand the blend to a useless predictor" {
  var panel = Panel.new(each(Loss.all))
  for round in 0..1000 {
    sign = if round % 2 == 0 { 1.0 } else { -1.0 }
    _ = play(edit panel, [("good", sign), ("useless", 1000.0 * sign)], 0.0)
  }

  _ = play(edit panel, [("good", 1.0), ("useless", 0.9)], 0.0)
  expect weight(panel, "useless") < 0.01
}

// The best of each has a noise of 1. A twin hardly differs from it, so it's no rival.
type Sound = alone | twins | rivals

// The useless predictor is absent until round `joins_at`.
data Setting { sound: Sound, useless_noise: F64, joins_at: Int }

fn any_setting(noises: [F64]) -> Setting {
  Setting {
    sound: each(Sound.all),
    useless_noise: noises[each(0..noises.size)],
    joins_at: each(0, 50),
  }
}

// The truth is always 0. The best predictor comes first, and misses by `miss`.
fn sound_offers(sound: Sound, miss: F64, edit rng: random.Rng) -> List<(Text, F64)> {
  match sound {
    :alone => [("best", miss)]
    :twins => [("best", miss), ("twin", miss + 0.01 * rng.normal())]
    :rivals => [("best", miss), ("second", 2.0 * rng.normal()), ("third", 3.0 * rng.normal())]
  }
}

// Plays an ordinary round, and returns the blend's miss and the best predictor's.
fn play_round(round: Int, setting: Setting, edit panel: Panel, edit rng: random.Rng) -> (F64, F64) {
  miss = rng.normal()
  var offers = sound_offers(setting.sound, miss, edit rng)
  if round >= setting.joins_at {
    offers.push(("useless", setting.useless_noise * rng.normal()))
  }

  (play(edit panel, offers, 0.0), miss)
}

// Luck is too rare to wait for when the noise is large, so a copy of the panel is given some.
test "a useless predictor gains little by being exactly right in an ordinary round" {
  setting = any_setting([10.0, 1000.0, 1e9])
  var panel = Panel.new(each(Loss.all)), rng = random.new(each(1, 2))
  for round in 0..1000 {
    _ = play_round(round, setting, edit panel, edit rng)
    if round < 100 or round % 20 != 0 { continue }
    var lucky = copy panel
    _ = play(edit lucky, sound_offers(setting.sound, 1.5, edit rng) + [("useless", 0.0)], 0.0)
    expect weight(lucky, "useless") < 0.1
  }
}

test "the blend loses little more than its best predictor, though another is useless" {
  setting = any_setting([10.0, 30.0, 100.0])
  loss = each(Loss.all)
  var panel = Panel.new(loss), rng = random.new(1), blend_loss = 0.0, best_loss = 0.0
  for round in 0..3000 {
    (blend, best) = play_round(round, setting, edit panel, edit rng)
    if round < 100 { continue }
    blend_loss += loss.of(blend, 0.0)
    best_loss += loss.of(best, 0.0)
  }

  expect blend_loss / best_loss < 1.2
}
