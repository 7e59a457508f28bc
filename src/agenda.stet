// Decides which tries a check gets, and for how long.
import ./inquiry { Inquiry }
import ./schedule

pub fn settle(edit check: Inquiry) {
  if check.open.is_empty() { return }
  cause = check.try_for(
    check.open.list(),
    max(check.limits.time, schedule.first_try(check.limits)),
  ).stopped_by else return
  for number in check.open.list() { check.give_up(number, cause) }
}
