// Tries checks on the built server: the largest stories and reports, and those that take real time.
import json
import net
import ./harness { Editor, check, sizes, with_server }
import ./stories {
  ask, check_request, choice, door_to_end, edit_request, flag, flags, load, load_scores, removal,
  scene, scene_name, set,
}

// ## Scenarios

fn edit_during_check(port: net.Port) {
  var ann = Editor(port)
  load_scores(edit ann, [door_to_end()], more_scenes: [scene("end"), scene("lost")])
  var bo = Editor(port)
  answer = ann.call(check_request(1) + ask(2, 0, "a == 500") + check_request(3))
  check(
    answer.contains(`"id":2,"revision":1,"stale":false,"verdict":"reachable"`),
    "the question is first",
  )
  check(answer.contains(`"search":1,`), "it has the first search")

  bo.send(edit_request(0, remove_scenes: [removal("lost", 1)]))
  check(ann.receive().contains(`"changed","revision":2`), "the edit doesn't wait for the check")
  ann.send(ask(4, 0))
  for id in [1, 3] {
    report = ann.receive()
    labeled = `"id":` + "{id}" + `,"revision":1,"stale":true,"search":2,"dead_scenes":["lost"]`
    check(report.contains(labeled), "the checks share a search, whose report is labeled stale")
    check(sizes(report) == [1, 0, 0, 0, 3], "three things are unknown")
    for entry in [
      `"dead_scenes","scene":"end",`,
      `"dead_choices","scene":"start","choice":3,`,
      `"trapped","scene":"start",`,
    ] {
      check(report.contains(`{"list":` + entry), "they're the door's")
    }
  }

  check(ann.receive().contains(`"id":4,"revision":2,"stale":false`), "a later question waited")

  // This leaves a check running, which mustn't hold up the shutdown.
  check(ann.call(ask(5, 0) + check_request(6)).contains(`"id":5`), "the check has begun")
}

fn stuck_everywhere(port: net.Port) {
  var ann = Editor(port)
  names = List.filled_by(10_000, i => if i == 0 { "start" } else { "s{i.zero_pad(4)}" })
  load(edit ann, [flag("hurt")], List.filled_by(10_000, i => {
    next = names.get(i + 1) else return scene(names[i])
    scene(names[i], [choice(next, "not hurt"), choice(next, "not hurt", set(["hurt"]))])
  }))

  report = ann.call(check_request(1))
  check(sizes(report) == [0, 0, 9_998, 0, 0], "a reader can be stuck in all but two scenes")
  var number = 0
  for entry in json.parse(report).at("stuck").items() {
    number += 1
    check(entry.at("scene").text() == names[number], "they're in order")
    length = entry.json().count(`"choice":`)
    check(length == if number <= 140 { number } else { 0 }, "playthroughs are sent while they fit")
  }

  check(report.count(`"playthrough"`) == 140, "the rest have none")
}

// A line of scenes, in which every tenth reads another flag. Each has one dead choice.
fn wing(name: Str, length: Size) -> List<Text> {
  List.filled_by(length + 1, i => {
    (tested, to) = ("{name}{i / 10}", "{name} {i + 1}")
    scene(
      "{name} {i}",
      if i == length { [] } else { [choice(to, "{tested} > 1"), choice(to, "not {tested}")] },
    )
  })
}

// There's no time for a try each, so the easy wing has to be told from the hard one.
fn easy_beside_hard(port: net.Port) {
  var ann = Editor(port)
  load_scores(
    edit ann,
    [door_to_end(), choice("easy 0"), choice("door 0", "a < 0 or b < 0 or c < 0")],
    flags(300, "easy") + flags(600, "door"),
    wing("easy", 3_000) + wing("door", 6_000) + [scene("end")],
  )

  began = Clock.monotonic()
  report = ann.call(check_request(1))
  check(Clock.monotonic() - began < 12s, "--max-time covers all of a check's work")
  check(sizes(report)[1] == 3_000, "the easy wing's dead choices are found")
  check(report.count(`"scene":"easy`) == 3_000, "and nothing else in it is unknown")
}

// Nearly as many choices as a story can hold are unknown, in scenes whose names are the longest.
fn largest_report(port: net.Port) {
  var ann = Editor(port)
  names = List.filled_by(490, i => `\u0001`.repeat(196) + i.zero_pad(4))
  load_scores(
    edit ann,
    [door_to_end()],
    more_scenes: names.map(name => scene(name, List.filled(256, choice("end", "a")))) + [
      scene("end", names[..250].map(name => choice(name)) + [choice("more")]),
      scene("more", names[250..].map(name => choice(name))),
    ],
  )

  ann.send(check_request(1))
  report = ann.lines.read_line(256 << 20)
  check(report.utf8_lossy().count(`{"list":"dead_choices"`) == 490 * 256 + 1, "it hides nothing")
  check(ann.call(ask(2, 0)).contains(`"reachable"`), "the connection still works")
}

// A row of scenes, in each of which a reader chooses whether to set another flag.
fn chapters(count: Size) -> List<Text> {
  List.filled_by(count, i => {
    to = scene_name(i + 1)
    scene(scene_name(i), [choice(to), choice(to, effect: set(["f{i}"]))])
  })
}

// Thirty scenes may each set a flag, and thirty more each have a choice for either value of one.
fn epilogue(port: net.Port) {
  var ann = Editor(port)
  readings = List.filled_by(30, i => {
    to = scene_name(31 + i)
    scene(scene_name(30 + i), [choice(to, "f{i}"), choice(to, "not f{i}")])
  })

  load(edit ann, flags(30), chapters(30) + readings + [scene("s60")])

  began = Clock.monotonic()
  check(sizes(ann.call(check_request(1))) == [0, 0, 0, 0, 0], "an ordinary epilogue is cleared")
  check(Clock.monotonic() - began < 2s, "that takes little time")
}

// Each of 250 flags opens an ending, and sharing a search for those would take all the time.
fn many_endings(port: net.Port) {
  var ann = Editor(port)
  finale = scene("s250", List.filled_by(250, i => choice(scene_name(251 + i), "f{i}")))
  endings = List.filled_by(250, i => scene(scene_name(251 + i)))
  load(edit ann, flags(250), chapters(250) + [finale] + endings)

  ann.send(List.filled_by(250, i => ask(i, 251 + i)).join(""))
  for _, answer in ann.answers(250) { check(answer.contains(`"reachable"`), "each is reached") }

  report = ann.call(check_request(1))
  check(sizes(report) == [0, 0, 1, 0, 0], "a check settles all the endings and their choices")
  check(report.contains(`"stuck":[{"scene":"s250",`), "a reader with no flag is stuck")
  check(report.count(`"choice":0`) == 250 and report.count(`"choice":`) == 250, "by setting none")
}

fn main() {
  with_server(edit_during_check)
  with_server(stuck_everywhere)
  with_server(easy_beside_hard)
  with_server(largest_report, ["--max-time", "1s"])
  with_server(epilogue)
  with_server(many_endings)
}
