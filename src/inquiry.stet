// What a check has found out so far, and the tries by which it finds out more.
import bitset { BitSet }
import ./focus
import ./prospect { Prospect }
import ./report { Report }
import ./ruling
import ./schedule { time_left }
import ./story { Story }
import ./survey { Survey }
import ./suspect { Ruling, Suspect }
import ./verdict { Cause, Limits }

pub type Inquiry {
  pub readonly explored: Frozen<Story>,
  pub readonly prospects: List<Prospect>,
  pub readonly suspects: List<Suspect>,
  pub readonly limits: Limits,
  rulings: List<Ruling>,      // one for each suspect
  pub readonly open: BitSet,  // the suspects that are unknown, and may be worth another try
}

// How a try ended. `time` is how long it was given, and `stopped_by` is the limit that it hit.
pub data Ending { stopped_by: Cause?, time: Duration }

data Finding { suspect: Size, ruling: Ruling }

// Each suspect is unknown for this reason, until it's settled or given up on.
pub fn Inquiry.new(take explored: Frozen<Story>, limits: Limits, cause: Cause) -> Inquiry {
  prospects = prospect.for_each_scene(explored.value)
  suspects = suspect.all(explored.value, prospects)
  Inquiry {
    rulings: List.filled(suspects.size, :unknown(cause)),
    open: BitSet.new().complement(suspects.size),
    explored,
    prospects,
    suspects,
    limits,
  }
}

pub fn Inquiry.report(self) -> Report {
  report.of(@explored.value, @suspects, @rulings, @limits.length)
}

pub fn Inquiry.give_up(edit self, number: Size, cause: Cause) {
  if @open.remove(number) { @rulings[number] = :unknown(cause) }
}

// Explores for about this long for some of the suspects, and settles any that it can.
pub fn Inquiry.try_for(edit self, sought: [Size], time: Duration) -> Ending {
  (findings, ending) = schedule.isolate(@limits, () => @survey(sought, time)) catch cause {
    return Ending { stopped_by: cause, time }
  }

  for finding in take findings {
    @open.remove(finding.suspect)
    @rulings[finding.suspect] = finding.ruling
  }

  ending
}

fn Inquiry.survey(self, sought: [Size], least_time: Duration) -> (List<Finding>, Ending) {
  at_first = time_left()
  focuses =
    focus.for_each_scene(@explored.value, @prospects, sought.map(number => @suspects[number]))
  var walk = Survey.new(@explored.value, @prospects, focuses)
  when_ready = time_left()

  // Ruling on what was explored may take as long again.
  time = schedule.worth_setting_up(least_time, at_first - when_ready)
  reserve = max(when_ready - min(time, when_ready / 2), 0s)
  stopped_by = walk.explore(@limits, () => time_left() > reserve)

  unsettled = @unsettled()
  rulings =
    ruling.for_each(walk.chart(), unsettled.map(number => @suspects[number]), @limits.length)
  var findings = List<Finding>()
  for at, found in take rulings {
    findings.push(Finding { suspect: unsettled[at], ruling: found else continue })
  }

  (findings, Ending { stopped_by, time })
}

// A try for one suspect may settle another, even one that was given up on.
fn Inquiry.unsettled(self) -> List<Size> {
  List
    .filled_by(@rulings.size, number => Size(number))
    .filter(number => @rulings[number] is :unknown(_))
}
