// Tries --max-time on the built server: that it covers all the work, and that what's cheap is still
// settled within it.
import net
import ./harness { Editor, check, sizes, with_server }
import ./stories {
  ask, check_request, choice, corridor, door_to_end, endless_question, flag_names, flags,
  hard_questions, load, load_scores, raise, scene, scene_name, score, set,
}

// ## Stories

// A line of scenes, in which every tenth reads another flag. Each has one dead choice.
fn wing(name: Str, length: Size) -> List<Text> {
  List.filled_by(length + 1, i => {
    (tested, to) = ("{name}{i / 10}", "{name} {i + 1}")
    scene(
      "{name} {i}",
      if i == length { [] } else { [choice(to, "{tested} > 1"), choice(to, "not {tested}")] },
    )
  })
}

// 9,000 scenes, each of which leads to a side scene, and then to its neighbors. With flags, the
// latter choices read one.
fn road(side: Str, side_count: Size, has_flags: Bool) -> List<Text> {
  List.filled_by(9_000, i => {
    when = if has_flags { "not f{i / 9}" } else { "" }
    neighbors = [i - 1, i + 1].filter(k => 0 <= k < 9_000).map(k => choice(scene_name(k), when))
    scene(scene_name(i), [choice("{side}{i % side_count}")] + neighbors)
  })
}

// Fast travel, to all over the road.
fn maps(count: Size, width: Size) -> List<Text> {
  List.filled_by(count, j => {
    choices = List.filled_by(width, k => choice(scene_name((9 * j + 91 * k) % 9_000)))
    scene("map{j}", choices, tags: ["map"])
  })
}

fn load_road_story(edit editor: Editor, has_flags: Bool) {
  variables = flags(if has_flags { 1_000 } else { 0 })
  load(edit editor, variables, road("map", 1_000, has_flags) + maps(1_000, 100))
}

// The way to each map clears every flag, so what a flag decides has to be traced along the road.
fn load_forgetful_story(edit editor: Editor) {
  clear_all = set(flag_names(1_000), 0)
  gates = List.filled_by(200, j => scene("gate{j}", [choice("map{j}", effect: clear_all)]))
  load(edit editor, flags(1_000), road("gate", 200, has_flags: true) + gates + maps(200, 250))
}

// Every example has 9,000 choices with a long condition, and they all turn up at once.
fn load_long_story(edit editor: Editor) {
  step = choice("start", "n < 0 or ".repeat(110) + "1", raise("n"))
  scenes = [scene("start", [step, choice("s1", "n == 9000")]), scene("s1")]
  load(edit editor, [score("n", 9_000)], scenes + maps(1, 0))
}

// Just finding the scenes that a question names takes long.
fn load_tagged_story(edit editor: Editor) {
  map = scene("map", tags: List.filled(1_200_000, "map"))
  load(edit editor, [], [scene("start", [choice("s1")]), scene("s1"), map])
}

// ## Requests

fn on_foot(id: Int, to: Int) -> Text { ask(id, to, before_tag: "map") }

// A large burst may take longer to arrive than the server waits for one, and would then get two
// searches, each with its own time. So this sends it during another writer's search for `blocker`,
// and returns once that has ended.
fn send_for_one_search(port: net.Port, editor: Editor, burst: Str, blocker: [Text]) {
  var other = Editor(port)
  check(
    other.call(blocker.join("") + ask(-1, 10_000)).contains(`"invalid"`),
    "its search has begun",
  )
  editor.send(burst)
  _ = other.answers(blocker.size)
}

// Sends the requests together, and returns how many were `reachable`. The last reply has to come
// within the time, and each question has to be `reachable` or `time_limit`.
fn count_reached(edit editor: Editor, requests: [Text], time: Duration) -> Int {
  began = Clock.monotonic()
  editor.send(requests.join(""))
  count_replies(edit editor, requests.size, began, time)
}

fn count_replies(edit editor: Editor, owed: Size, began: MonotonicTime, time: Duration) -> Int {
  var count = 0
  for _ in 0..owed {
    reply = editor.receive()
    head = reply.first_bytes(200)
    if head.contains(`"verdict":"reachable"`) {
      count += 1
    } else if not head.starts_with(`{"type":"report"`) {
      check(head.contains(`"reason":"time_limit"`), "time is the only limit")
    }
  }

  took = Clock.monotonic() - began
  if took > time {
    panic("wrong: {owed} replies took {took}, and not under {time}")
  }

  count
}

// ## Stories with too many states

fn hard_company(port: net.Port) {
  var ann = Editor(port)
  load_scores(edit ann)
  ann.send(ask(0, 0, "a == 500") + ask(1, 0, "b == 500") + ask(2, 0, "c == 500"))
  for id, answer in ann.answers(3) {
    check(answer.count(`"choice":` + "{id}") == 500, "each score is raised to 500")
  }

  began = Clock.monotonic()
  ann.send(hard_questions(30) + ask(31, 0, "a == 500"))
  for id, answer in ann.answers(31) {
    verdict = if id == 31 { `"reachable"` } else { `"unknown"` }
    check(answer.contains(verdict), "thirty hard questions don't cost a cheap one its answer")
  }

  check(Clock.monotonic() - began < 12s, "--max-time covers all the tries")
}

// There's no time for a try each, so the easy wing has to be told from the hard one.
fn easy_beside_hard(port: net.Port) {
  var ann = Editor(port)
  load_scores(
    edit ann,
    [door_to_end(), choice("easy 0"), choice("door 0", "a < 0 or b < 0 or c < 0")],
    flags(300, "easy") + flags(600, "door"),
    wing("easy", 3_000) + wing("door", 6_000) + [scene("end")],
  )

  began = Clock.monotonic()
  report = ann.call(check_request(1))
  check(Clock.monotonic() - began < 12s, "--max-time covers all of a check's work")
  check(sizes(report)[1] == 3_000, "the easy wing's dead choices are found")
  check(report.count(`"scene":"easy`) == 3_000, "and nothing else in it is unknown")
}

// ## Stories that are slow in other ways

// Thousands of long questions about every scene take many seconds just to set up together.
fn slow_to_set_up(port: net.Port) {
  var ann = Editor(port)
  load(edit ann, flags(40), corridor(4_000, 40, 2, tags: ["any"]))

  slow = List.filled_by(4_000, i => endless_question(i + 1)).join("")
  burst = ask(0, 3, "f0 > 1") + slow.replace(`"scene":"s40"`, `"tag":"any"`)
  send_for_one_search(port, ann, burst, [endless_question(0)])

  began = Clock.monotonic()
  for id, answer in ann.answers(4_001) {
    if id == 0 {
      check(answer.contains(`"unreachable"`), "a cheap question is still tried")
    }
  }

  check(Clock.monotonic() - began < 5s, "--max-time covers setting up")
}

fn fast_travel(port: net.Port) {
  var ann = Editor(port)
  load_road_story(edit ann, has_flags: false)
  burst = List.filled_by(4_096, i => on_foot(i, 2 * i)).join("")
  send_for_one_search(port, ann, burst, List.filled_by(2, i => on_foot(i, 8_999 - i)))
  reached = count_replies(edit ann, 4_096, Clock.monotonic(), 13s)
  check(reached >= 10, "cheap questions still get their tries")
}

fn fast_travel_in_a_second(port: net.Port) {
  var ann = Editor(port)
  load_road_story(edit ann, has_flags: false)
  _ = count_reached(edit ann, List.filled_by(1_000, i => on_foot(i, 9 * i)), 3s)
}

fn one_question_in_a_second(port: net.Port) {
  var ann = Editor(port)
  load_road_story(edit ann, has_flags: true)
  _ = count_reached(edit ann, [on_foot(0, 1)], 1.5s)
}

fn next_to_no_time(port: net.Port) {
  var ann = Editor(port)
  load(edit ann, [], [scene("start", [choice("s1")]), scene("s1")])
  _ = count_reached(edit ann, [ask(0, 1)], 1s)
}

// Each of these stories makes a different part of the work slow.
type Shape = road | forgetful | long | tagged

// The server has 300 ms, and the second to spare is for a slow machine.
fn any_requests(port: net.Port, shape: Shape) {
  var ann = Editor(port)
  match shape {
    :road => load_road_story(edit ann, has_flags: true)
    :forgetful => load_forgetful_story(edit ann)
    :long => load_long_story(edit ann)
    :tagged => load_tagged_story(edit ann)
  }

  for count in [1, 2, 4_096] {
    _ = count_reached(edit ann, List.filled_by(count, id => on_foot(id, 1)), 1.3s)
    _ = count_reached(edit ann, List.filled_by(count, id => ask(id, 1)), 1.3s)
  }

  _ = count_reached(edit ann, [check_request(0)], 1.3s)
}

fn main() {
  with_server(hard_company)
  with_server(easy_beside_hard)
  with_server(slow_to_set_up, ["--max-time", "3s"])
  with_server(fast_travel)
  with_server(fast_travel_in_a_second, ["--max-time", "1s"])
  with_server(one_question_in_a_second, ["--max-time", "1s"])
  with_server(next_to_no_time, ["--max-time", "1us"])
  for shape in Shape.all {
    with_server(port => any_requests(port, shape), ["--max-time", "300ms"])
  }
}
