// A built program has no `expect`, so the ones in this folder use this.
pub fn check(is_true: Bool, what: Str) {
  if not is_true { panic("failed: {what}") }
}
