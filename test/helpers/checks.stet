// A script has a `main` and isn't a test, so it uses this in place of `expect`.
pub fn confirm(holds: Bool, what: Str) {
  if not holds { panic("wrong: {what}") }
}
