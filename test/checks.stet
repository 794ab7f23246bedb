// What the scripts here share. It has no `main`, so it isn't one of them.

pub fn check(is_right: Bool, what: Str) {
  if not is_right { panic("wrong: {what}") }
}
