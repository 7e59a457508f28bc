// What a search may use, and which of those limits stopped it.

// A try's time is multiplied until it's long enough, so it can't be zero.
pub type TimeLimit = Duration where it > 0s, "has to be longer than 0"

// `states` and `time` come from the options in main.stet, which has their defaults.
pub data Limits {
  states: Int,
  time: TimeLimit,          // for a shared search and all the tries that follow it
  memory: Int = 512 << 20,  // in bytes
  length: Size = 10_000,    // of an example, in choices
}

// Why a question wasn't settled.
pub type Cause = state_limit | time_limit | memory_limit | length_limit | internal_error
