// Decides which tries a check gets, and for how long.
//
// A survey for all the open suspects settles most stories at once. But it keeps every variable that
// any of them needs, so they're tried apart as well, and each gets a short try before any gets a
// longer one. Nobody knows which way will work, so the two take turns, and get equal time.
//
// A large story may have too many suspects for a try each. So they're parted in two, down to a
// family, and only those of a family that one survey doesn't settle are tried alone.
import tasks
import ./family { Family }
import ./inquiry { Inquiry }
import ./timing { growth, time_left }

const first_whole_try = 256  // as a fraction of the whole time
const max_weight = 1_024     // A survey for more suspects than this gets no more time for them.

// The surveys for all the open suspects.
type Sharing {
  time: Duration,  // for the next one
  spent: Duration = 0s,
  too_many: Size? = none,  // how many were open when one last ran out of room
}

// The next try for a group of suspects.
data GroupTurn {
  families: List<Family>,
  time: Duration,           // for each suspect
  offset: Size,             // how many families came before these
  is_parted: Bool = false,  // Its parts have turns of their own.
}

// The first parts of every size go before the second ones. So neither a large easy part nor the
// first families wait for all the rest.
fn goes_before(a: GroupTurn, b: GroupTurn) -> Bool {
  (a.time, a.offset / a.families.size) < (b.time, b.offset / b.families.size)
}

pub fn settle(edit check: Inquiry) {
  claim identical(check.explored, old check.explored)

  if check.open.is_empty() { return }
  first = timing.first_try(check.limits)
  var sharing = Sharing { time: max(check.limits.time / first_whole_try, first) }
  sharing.try_all(edit check)

  if check.open.is_empty() or time_left() <= 0s { return }
  families = families_in(check)
  var line = Heap.of(GroupTurn { families, time: first, offset: 0 }.parts(), goes_before)
  var spent_apart = 0s
  while not check.open.is_empty() and not tasks.is_canceled() {
    at_first = time_left()
    if at_first <= 0s { return }
    if sharing.spent <= spent_apart and sharing.is_worth_trying(check.open.count()) {
      sharing.try_all(edit check)
    } else {
      turn = line.pop(goes_before) else panic("each open suspect has a turn")
      for next in turn.take_in(edit check) { line.push(next, goes_before) }
      spent_apart += at_first - time_left()
    }
  }
}

// If sorting the open suspects takes over half of the time that's left, they count as one family.
fn families_in(check: Inquiry) -> List<Family> {
  (open, reserve) = (check.open.list(), time_left() / 2)
  timing.isolate(check.limits, () => {
    family.all(
      check.explored.value,
      check.prospects,
      check.suspects,
      open,
      () => time_left() > reserve,
    )
  }) catch _ {
    [Family { members: open }]
  }
}

// With fewer suspects, fewer variables may matter.
fn Sharing.is_worth_trying(self, open_count: Size) -> Bool {
  open_count > 1 and open_count != @too_many
}

fn Sharing.try_all(edit self, edit check: Inquiry) {
  at_first = time_left()
  sought = check.open.list()
  tried = check.try_for(sought, @time)
  @spent += at_first - time_left()
  if tried.stopped_by is some(:time_limit) {
    @time = tried.next_time()
  } else {
    @too_many = sought.size
  }
}

// Returns the turns that follow from this one.
fn GroupTurn.take_in(self, edit check: Inquiry) -> List<GroupTurn> {
  sought = @still_open(check).families.flat_map(family => family.members)
  if sought.is_empty() { return [] }
  weight = min(sought.size, max_weight)
  tried = check.try_for(sought, @time * weight)
  cause = tried.stopped_by else return []
  if sought.size == 1 and cause is not :time_limit {
    check.give_up(sought[0], cause)
    return []
  }

  rest = @still_open(check)
  if rest.families.is_empty() { return [] }
  var turns = if @is_parted or sought.size == 1 { [] } else { rest.parts() }
  if cause is :time_limit and rest.families.size == 1 {
    turns.push(GroupTurn { ..rest, time: tried.next_time() / weight, is_parted: true })
  }

  turns
}

fn GroupTurn.still_open(self, check: Inquiry) -> GroupTurn {
  families = @families.map(family => {
    Family { ..family, members: family.members.filter(number => check.open.has(number)) }
  })

  GroupTurn { ..self, families: families.filter(family => not family.members.is_empty()) }
}

fn GroupTurn.parts(self) -> List<GroupTurn> {
  if @families is [only] {
    // They've had a short try together, so they wait until every other family has too.
    return List.filled_by(only.members.size, at => GroupTurn {
      families: [Family { members: [only.members[at]] }],
      time: @time * growth,
      offset: at,
    })
  }

  at = family.boundary(@families)
  [
    GroupTurn { families: @families[..at], time: @time, offset: @offset },
    GroupTurn { families: @families[at..], time: @time, offset: @offset + at },
  ]
}
