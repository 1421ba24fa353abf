// How the scripts beside this report what went wrong. It has no main, so it isn't run itself.

pub data Wrong { what: Text }

pub fn check(holds: Bool, what: Str) {
  if not holds { fail Wrong { what } }
}
