// Runs a long panel, a wide one and a deep backlog, where work that grew too fast would show.
import json
import panel { Panel }
import random

fn offers(members: Int, edit rng: random.Rng) -> Map<Text, F64> {
  var predictions = Map<Text, F64>()
  for member in 0..members {
    predictions["m{member}"] = F64(1 + 3 * member) * rng.normal()
  }

  predictions
}

// Opens `backlog` rounds at a time, and then scores them. The truth is always 0.
fn run(members: Int, batches: Int, backlog: Int, levels: [Int] = []) {
  started = Clock.monotonic()
  var forecasters = Panel.new(), rng = random.new(1)
  forecasters.set_levels(levels)
  for batch in 0..batches {
    for _ in 0..backlog { _ = forecasters.open(offers(members, edit rng)) }
    if batch == batches - 1 { forecasters = json.decode<Panel>(json.encode(forecasters)) }
    for round in forecasters.open_rounds() { forecasters.score(round, 0.0) }
  }

  report = forecasters.report()
  if report.rounds_scored != batches * backlog { panic("a round was lost") }
  if report.members.size != members { panic("a member was lost") }
  if not report.members.sum(member => member.weight).is_near(1.0, 1e-9) { panic("weight was lost") }
  if report.levels.size != levels.size { panic("a level had no bound scored") }
  took = Clock.monotonic() - started
  sizes = "{members} members, {levels.size} levels, {report.rounds_scored} rounds"
  Console.print("{sizes}, {backlog} open at once: {took}")
}

// Retires some members while `backlog` rounds are open, and then scores those.
fn retire_some(members: Int, backlog: Int, leaving: Int) {
  var forecasters = Panel.new(), rng = random.new(1)
  for _ in 0..=backlog { _ = forecasters.open(offers(members, edit rng)) }
  forecasters.score(1, 0.0)
  started = Clock.monotonic()
  for member in 0..leaving { forecasters.retire("m{member}") }
  took = Clock.monotonic() - started

  forecasters = json.decode<Panel>(json.encode(forecasters))
  for round in forecasters.open_rounds() { forecasters.score(round, 0.0) }
  if forecasters.report().members.size != members - leaving { panic("a retired member came back") }
  Console.print("retiring {leaving} of {members} members, {backlog} open at once: {took}")
}

// Scores newcomers alone, which goes through every member's weight each time.
fn join_alone(members: Int, newcomers: Int) {
  var forecasters = Panel.new(), rng = random.new(1)
  _ = forecasters.open(offers(members, edit rng))
  forecasters.score(1, 0.0)
  started = Clock.monotonic()
  for round in 2..newcomers + 2 {
    _ = forecasters.open(Map<Text, F64>.of_pairs([("new {round}", 1.0)]))
    forecasters.score(round, 0.0)
  }

  Console.print("{newcomers} newcomers alone, {members} members: {Clock.monotonic() - started}")
}

// Tries out predictors one after another, and drops each. That shouldn't make a panel grow.
fn try_out(predictors: Int) {
  var forecasters = Panel.new()
  for round in 1..=predictors {
    _ = forecasters.open(Map<Text, F64>.of_pairs([("kept", 1.0), ("trial {round}", 2.0)]))
    forecasters.score(round, 0.0)
    forecasters.retire("trial {round}")
  }

  saved = json.encode(forecasters)
  if saved.contains("trial") { panic("a retired name was kept") }
  Console.print("{predictors} predictors tried and retired: {saved.size} bytes saved")
}

fn main() {
  run(members: 10, batches: 1_000_000, backlog: 1)
  run(members: 200_000, batches: 5, backlog: 1)
  run(members: 5, batches: 1, backlog: 200_000)

  every_level = List.filled_by(99, at => at + 1)
  run(members: 10, batches: 200_000, backlog: 1, levels: [10, 50, 90])
  run(members: 20_000, batches: 110, backlog: 1, levels: every_level)
  run(members: 5, batches: 2, backlog: 20_000, levels: every_level)

  retire_some(members: 200_000, backlog: 1, leaving: 100)
  retire_some(members: 5, backlog: 200_000, leaving: 5)
  join_alone(members: 200_000, newcomers: 100)
  try_out(predictors: 200_000)
}
