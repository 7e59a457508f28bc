const question = Job.question(draft.Question { reach: :scene("end") })
const origin = Origin { search: 1, revision: 1 }

fn Trays.collect(edit self, session: SessionId) -> List<(Int, Text)> {
  var answers = List<(Int, Text)>()
  while @take_mail(session) is some(mail) {
    answer = match mail {
      :answer(sent) => sent
      :checked(checked) => {
        answers.push((checked.id, "report"))
        continue
      }
    }

    answers.push(
      (
        answer.id,
        match answer.outcome {
          :found(_, _) => "found"
          :stopped(cause) => cause.name
          :invalid(message) => message
        },
      )
    )
  }

  answers
}

test "an answer goes only to its asker, even if two editors use the same id" {
  var trays = Trays {}, tx = Tx.for_test()
  (ann, bo) = (trays.join(), trays.join())
  trays.submit(edit tx, ann, 7, question)
  trays.submit(edit tx, bo, 7, question)
  expect trays.begin_search(edit tx).size == 2

  trays.answer(edit tx, 1, origin, :invalid("for bo"))
  expect not trays.has_mail(ann)
  expect trays.collect(bo) == [(7, "for bo")]
}

test "a stopped search answers the rest of its own questions, and leaves later ones waiting" {
  var trays = Trays {}, tx = Tx.for_test()
  ann = trays.join()
  for id in [1, 2] { trays.submit(edit tx, ann, id, question) }
  _ = trays.begin_search(edit tx)
  trays.submit(edit tx, ann, 3, question)

  trays.answer(edit tx, 1, origin, :invalid("early"))
  trays.abandon_search(edit tx, origin, :memory_limit)
  expect trays.collect(ann) == [(2, "early"), (1, "memory_limit")]
  expect trays.begin_search(edit tx).size == 1
}

test "an editor that leaves takes its questions with it" {
  var trays = Trays {}, tx = Tx.for_test()
  ann = trays.join()
  trays.submit(edit tx, ann, 1, question)
  _ = trays.begin_search(edit tx)
  trays.submit(edit tx, ann, 2, question)
  trays.leave(ann)

  bo = trays.join()
  trays.answer(edit tx, 0, origin, :invalid("for ann"))
  expect not trays.has_mail(bo) and not trays.has_waiting_jobs()
}

test "only so many questions may wait" {
  var trays = Trays {}, tx = Tx.for_test()
  ann = trays.join()
  for id in 0..max_waiting { trays.submit(edit tx, ann, id, question) }
  expect trays.submit(edit tx, ann, 0, question) fails Refusal { code: :busy, .. }
}

test "a check counts as one of them" {
  var trays = Trays {}, tx = Tx.for_test()
  ann = trays.join()
  trays.submit(edit tx, ann, 0, question)
  for id in 1..max_waiting { trays.submit(edit tx, ann, id, :check) }
  expect trays.submit(edit tx, ann, 0, question) fails Refusal { code: :busy, .. }
  expect trays.submit(edit tx, ann, 0, :check) fails Refusal { code: :busy, .. }
}

test "a check that comes once the questions have begun waits for the next search" {
  var trays = Trays {}, tx = Tx.for_test()
  ann = trays.join()
  trays.submit(edit tx, ann, 1, :check)
  trays.submit(edit tx, ann, 2, question)
  _ = trays.begin_search(edit tx)
  trays.submit(edit tx, ann, 3, :check)

  trays.abandon_search(edit tx, origin, :time_limit)
  expect trays.begin_checks(edit tx)
  trays.finish_checks(edit tx, origin, none)
  expect trays.collect(ann) == [(2, "time_limit"), (1, "report")]
  expect trays.has_waiting_jobs() and not trays.begin_checks(edit tx)
}

test "a check is pending until its own search begins, and only for its own connection" {
  var trays = Trays {}, tx = Tx.for_test()
  (ann, bo, cy) = (trays.join(), trays.join(), trays.join())
  trays.submit(edit tx, ann, 1, question)
  trays.submit(edit tx, bo, 1, :check)
  expect [ann, bo, cy].map(session => trays.has_pending(session)) == [true, true, false]
  _ = trays.begin_search(edit tx)
  expect [ann, bo, cy].map(session => trays.has_pending(session)) == [false, true, false]
  expect trays.begin_checks(edit tx) and not trays.has_pending(bo)
}

test "what's withdrawn is never searched, and what had begun still gets its answer" {
  var trays = Trays {}, tx = Tx.for_test()
  ann = trays.join()
  trays.submit(edit tx, ann, 1, question)
  trays.submit(edit tx, ann, 2, :check)
  _ = trays.begin_search(edit tx)
  trays.submit(edit tx, ann, 3, question)
  trays.submit(edit tx, ann, 4, :check)

  trays.withdraw_pending(ann)
  expect not trays.has_pending(ann) and not trays.has_waiting_jobs()
  trays.abandon_search(edit tx, origin, :time_limit)
  expect not trays.begin_checks(edit tx) and trays.collect(ann) == [(1, "time_limit")]
}

// ## Against a plain list of what's owed

type Editor = ann | bo | cy
type Step = ask(Editor) | check(Editor) | reconnect(Editor) | begin | answer(u8) | abandon | report

test "whoever comes and goes, each question gets one answer, and only its asker does" (
  steps: List<Step>,
) {
  var trays = Trays {}, tx = Tx.for_test()
  var sessions = Editor.all.map(_ => trays.join()), owed = Editor.all.map(_ => List<Int>())

  // Each question is about a scene that's named for its id, and its answer repeats that name.
  var unanswered = List<(Size, draft.Question)>()
  for id, step in steps + [:abandon, :begin, :abandon, :report] {
    match step {
      :ask(editor) => {
        trays.submit(edit tx, sessions[Int(editor)], id, :question(draft.Question {
          reach: :scene("{id}"),
        }))

        owed[Int(editor)].push(id)
      }
      :check(editor) => {
        trays.submit(edit tx, sessions[Int(editor)], id, :check)
        owed[Int(editor)].push(id)
      }
      :report => if trays.begin_checks(edit tx) { trays.finish_checks(edit tx, origin, none) }
      :reconnect(editor) => {
        trays.leave(sessions[Int(editor)])
        sessions[Int(editor)] = trays.join()
        owed[Int(editor)].clear()
      }
      :begin => if unanswered.is_empty() {
        for position, asked in trays.begin_search(edit tx) { unanswered.push((position, asked)) }
      }
      :answer(pick) => if not unanswered.is_empty() {
        (position, asked) = unanswered.remove(Int(pick) % unanswered.size)
        :scene(name) = asked.reach else panic("no question names a tag")
        trays.answer(edit tx, position, origin, :invalid(name))
      }
      :abandon => {
        trays.abandon_search(edit tx, origin, :internal_error)
        unanswered.clear()
      }
    }

    for editor, session in sessions {
      for (answered, text) in trays.collect(session) {
        expect (step is :report) == (steps[answered] is :check(_))
        expect text == match step {
          :abandon => "internal_error"
          :report => "report"
          else => "{answered}"
        }

        expect owed[editor].has(answered)
        owed[editor].retain(other => other != answered)
      }
    }
  }

  expect owed.all(ids => ids.is_empty()) and not sessions.any(session => trays.has_pending(session))
}
