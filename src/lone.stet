// The search that a question gets when it's asked by itself.
//
// A batch tries its unsettled questions by this search, and a check its lone suspects. That's why a
// writer who is told `state_limit` or `memory_limit` would get no more by asking alone.
import ./limits { Limits, TimeLimit }
import ./outlook
import ./search { Search }
import ./story { Question, Story }
import ./timing { Timer, TryResult }
import ./verdict { Finding }

// Searches for about this long, and calls `report` if that settles the question. Also returns how
// many states it held, or none if the time ran out while it was being set up.
pub fn try_for(
  explored: Story,
  question: Question,
  limits: Limits,
  least_time: TimeLimit,
  report: fn(Finding),
) -> (TryResult, Size?) {
  alone = [question]
  var timer = Timer.new(least_time)
  outlooks = outlook.for_each_scene(explored, alone, () => timer.start_or_continue()) catch _ {
    return (timer.result(:time_limit), none)
  }

  var walk = Search.new(explored, alone, outlooks, limits.length)
  stopped_by =
    verdict.explore(edit walk, explored, alone, limits, () => timer.start_or_continue(), report)
  (timer.result(stopped_by), walk.seen.size)
}
