// What the timing scripts share. This has no main, so it isn't run as a script itself.

// What's timed should take a few seconds at most. This leaves room for a slow machine, but not for
// a search that takes quadratic time.
pub const time_limit = 20s

pub fn check(holds: Bool, rule: Str) {
  if not holds { panic("expected that {rule}") }
}
