// Whether members that are far behind the leader stay in order when they meet without it.
import ../helpers { offer, play }
import ../panel { Loss, Panel }

test "losing a round that a wild predictor sat out doesn't put a sound one behind it" {
  (loss, leader) = each((Loss.squared, 100.1), (Loss.absolute, 100.001))
  var panel = Panel.new(loss)
  var offers: List<(Text, F64)> = [("a", leader), ("b", 105.0), ("w", 1100.0)]
  if each(true, false) { offers.push(("c", 110.0)) }
  for _ in 0..100 { _ = play(edit panel, offers, 100.0) }
  for _ in 0..each(1, 5) { _ = play(edit panel, [("b", 105.0), ("c", 110.0)], 100.0) }
  if each(false, true) {
    for name in ["a", "b"] { panel.retire(name) }
  }

  expect offer(edit panel, [("c", 110.0), ("w", 1100.0)]).blend < 111.0
}
