// Forecasts a bakery's daily sales. At first they follow the day of the week, and then tourists
// come and they drift. Later a survey joins that's only taken on weekdays, and the tourists leave.
import panel { Panel, Report }
import random

const weekly_sales = [80.0, 85.0, 90.0, 100.0, 130.0, 170.0, 60.0]
const first_survey = 84

// A predictor with nothing to say is left out, which is how it abstains.
fn predict(history: [F64], survey: F64?) -> Map<Text, F64> {
  var predictions = Map<Text, F64>()
  if history.last() is some(sold) { predictions["yesterday"] = sold }
  if history.get(history.size - 7) is some(sold) { predictions["last week"] = sold }
  if survey is some(expected) { predictions["survey"] = expected }
  predictions
}

fn main() {
  var bakery = Panel.new(:absolute, horizon: 30)
  var rng = random.new(1), history = List<F64>(), crowd = 150.0
  for day in 0..196 {
    crowd += 2.0 + 6.0 * rng.normal()
    is_season = 56 <= day < 140
    sold = (if is_season { crowd } else { weekly_sales[day % 7] }) + 2.0 * rng.normal()
    has_survey = day >= first_survey and day % 7 < 5
    survey = if has_survey { some(sold + 6.0 * rng.normal()) } else { none }

    // There's no forecast on the first day, when nobody has anything to go on.
    if bakery.open(predict(history, survey)) is some(forecast) {
      // The baker would bake forecast.blend loaves here, and count the sales in the evening.
      bakery.score(forecast.round, sold)
    }

    history.push(sold)
    if day % 28 == 27 { print_weights(day + 1, bakery.report()) }
  }

  print_losses(bakery.report())
}

fn print_weights(day: Int, report: Report) {
  weights = report.members.map(member => "{member.name} {(100.0 * member.weight).to_fixed(0)}%")
  Console.print("Day {day}: {weights.join(", ")}")
}

fn print_losses(report: Report) {
  Console.print("\nLoaves off per day, on the days that each one predicted:")
  for member in report.members {
    days = member.tally.rounds
    own = (member.tally.loss / F64(days)).to_fixed(1)
    blend = (member.tally.blend_loss / F64(days)).to_fixed(1)
    Console.print("{member.name}: {own}, against the blend's {blend} ({days} days)")
  }
}
