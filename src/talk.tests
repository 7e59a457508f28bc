with Desk = desk.new()

const question = Job.question(draft.Question { reach: :scene("end") })

fn new_session() -> Session {
  Session { id: shared_state.change(Desk, (trays, _) => trays.join()), known_revision: 0 }
}

test "a question that's refused as busy isn't counted as open" {
  for _ in 0..2 {
    var greedy = new_session()
    for id in 0..max_open_jobs { greedy.submit(id, question) }
    expect greedy.submit(0, question) fails Refusal { code: :busy, .. }
    expect greedy.open_jobs == max_open_jobs
  }

  // Those two have filled the server.
  var late = new_session()
  expect late.submit(0, question) fails Refusal { code: :busy, .. }
  expect late.open_jobs == 0
}

test "a connection that ends withdraws its waiting questions" {
  var session = new_session()
  session.submit(1, question)
  _ = Member { id: session.id }
  expect not shared_state.read(Desk, trays => trays.has_waiting_jobs())
}

test "a check counts as an open question" {
  var session = new_session()
  session.submit(0, question)
  for id in 1..max_open_jobs { session.submit(id, :check) }
  expect session.submit(0, question) fails Refusal { code: :busy, .. }
  expect session.submit(0, :check) fails Refusal { code: :busy, .. }
  expect session.open_jobs == max_open_jobs
}
