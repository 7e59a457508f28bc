// Tries checks on the built server, with the largest stories and reports.
import json
import net
import ./harness { Editor, check, sizes, with_server }
import ./stories {
  ask, check_request, choice, door_to_end, flag, flags, load, load_scores, scene, scene_name, set,
}

// A row of scenes, in each of which a reader chooses whether to set another flag.
fn chapters(count: Size) -> List<Text> {
  List.filled_by(count, i => {
    to = scene_name(i + 1)
    scene(scene_name(i), [choice(to), choice(to, effect: set(["f{i}"]))])
  })
}

fn stuck_everywhere(port: net.Port) {
  var ann = Editor(port)
  names = List.filled_by(10_000, i => if i == 0 { "start" } else { "s{i.zero_pad(4)}" })
  load(edit ann, [flag("hurt")], List.filled_by(10_000, i => {
    next = names.get(i + 1) else return scene(names[i])
    scene(names[i], [choice(next, "not hurt"), choice(next, "not hurt", set(["hurt"]))])
  }))

  report = ann.call(check_request(1))
  check(sizes(report) == [0, 0, 9_998, 0, 0], "a reader can be stuck in all but two scenes")
  var number = 0
  for entry in json.parse(report).at("stuck").items() {
    number += 1
    check(entry.at("scene").text() == names[number], "they're in order")
    length = entry.json().count(`"choice":`)
    check(length == if number <= 140 { number } else { 0 }, "playthroughs are sent while they fit")
  }

  check(report.count(`"playthrough"`) == 140, "the rest have none")
}

// Nearly as many choices as a story can hold are unknown, in scenes whose names are the longest.
fn largest_report(port: net.Port) {
  var ann = Editor(port)
  names = List.filled_by(490, i => `\u0001`.repeat(196) + i.zero_pad(4))
  load_scores(
    edit ann,
    [door_to_end()],
    more_scenes: names.map(name => scene(name, List.filled(256, choice("end", "a")))) + [
      scene("end", names[..250].map(name => choice(name)) + [choice("more")]),
      scene("more", names[250..].map(name => choice(name))),
    ],
  )

  ann.send(check_request(1))
  report = ann.lines.read_line(256 << 20)
  check(report.utf8_lossy().count(`{"list":"dead_choices"`) == 490 * 256 + 1, "it hides nothing")
  check(ann.call(ask(2, 0)).contains(`"reachable"`), "the connection still works")
}

// Thirty scenes may each set a flag, and thirty more each have a choice for either value of one.
fn epilogue(port: net.Port) {
  var ann = Editor(port)
  readings = List.filled_by(30, i => {
    to = scene_name(31 + i)
    scene(scene_name(30 + i), [choice(to, "f{i}"), choice(to, "not f{i}")])
  })

  load(edit ann, flags(30), chapters(30) + readings + [scene("s60")])

  began = Clock.monotonic()
  check(sizes(ann.call(check_request(1))) == [0, 0, 0, 0, 0], "an ordinary epilogue is cleared")
  check(Clock.monotonic() - began < 2s, "that takes little time")
}

// Each of 250 flags opens an ending, and sharing a search for those would take all the time.
fn many_endings(port: net.Port) {
  var ann = Editor(port)
  finale = scene("s250", List.filled_by(250, i => choice(scene_name(251 + i), "f{i}")))
  endings = List.filled_by(250, i => scene(scene_name(251 + i)))
  load(edit ann, flags(250), chapters(250) + [finale] + endings)

  ann.send(List.filled_by(250, i => ask(i, 251 + i)).join(""))
  for _, answer in ann.answers(250) { check(answer.contains(`"reachable"`), "each is reached") }

  report = ann.call(check_request(1))
  check(sizes(report) == [0, 0, 1, 0, 0], "a check settles all the endings and their choices")
  check(report.contains(`"stuck":[{"scene":"s250",`), "a reader with no flag is stuck")
  check(report.count(`"choice":0`) == 250 and report.count(`"choice":`) == 250, "by setting none")
}

fn main() {
  with_server(stuck_everywhere)
  with_server(largest_report, ["--max-time", "1s"])
  with_server(epilogue)
  with_server(many_endings)
}
