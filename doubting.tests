fn usual_after(take start: Record, losses: [F64]) -> F64 {
  var record = start
  for loss in losses { record.add(loss) }
  record.usual()
}

test "the usual loss is the second largest of the last six" {
  expect usual_after(Record.new(), [9.0]) == 0.0
  expect usual_after(Record.new(), [9.0, 9.0]) == 9.0
  expect usual_after(Record.new(), [7.0, 1.0, 2.0, 1e9, 3.0, 1.0]) == 7.0
  expect usual_after(Record.new(), [7.0, 1.0, 2.0, 1e9, 3.0, 1.0, 0.0]) == 3.0
}

test "a past of several rounds stands in until there are losses to go by" {
  past = Tally { rounds: 10, loss: 500.0, blend_loss: 0.0 }
  record = Record.from_old_copy(past) else never
  expect usual_after(record, []) == 50.0
  expect usual_after(record, [2.0]) == 2.0
  expect usual_after(record, [80.0]) == 50.0
  expect Record.from_old_copy(Tally { ..past, rounds: 1 }) is none and Record.new().usual() == 0.0
}

fn behind(loss: F64, usual: F64) -> Showing {
  Showing { loss, usual, is_leading: false, repeated: none }
}

fn leading(loss: F64, usual: F64) -> Showing {
  Showing { loss, usual, is_leading: true, repeated: none }
}

test "a doubted member is taken to have missed by a third of its usual miss at least" {
  showings = [leading(1.0, 2.0), behind(0.0, 900.0), behind(500.0, 900.0)]
  expect doubted_losses(showings, :squared) == [1.0, 100.0, 500.0]
  expect doubted_losses(showings, :absolute) == [1.0, 300.0, 500.0]
}

test "nobody is doubted unless a rival is far better, both usually and in this round" {
  rival = each(leading(100.0, 1.0), leading(1.0, 100.0))
  expect doubted_losses([rival, behind(0.0, 900.0)], :squared) == [rival.loss, 0.0]
}

test "a leader isn't doubted" {
  expect doubted_losses([leading(0.0, 900.0), behind(1.0, 1.0)], :squared) == [0.0, 1.0]
}

// Returns the loss that a is taken to have had, beside a leader.
fn taken_as(edit records: Records, own: F64, rival: Text, rivals: F64) -> F64 {
  records.start_missing(["a", rival], Map())
  records.review(["a", rival], [own, rivals], [false, true], :absolute)[0]
}

test "five good losses are believed though harder rounds come between, until it does far worse" {
  var records = Records.empty()
  for expected in [30.0, 30.0, 30.0, 30.0, 30.0, 1.0] {
    for _ in 0..2 { _ = taken_as(edit records, 90.0, "large", 100.0) }
    expect taken_as(edit records, 1.0, "small", 2.0) == expected
  }

  _ = taken_as(edit records, 7.0, "small", 2.0)
  expect taken_as(edit records, 1.0, "small", 2.0) == 30.0
}
