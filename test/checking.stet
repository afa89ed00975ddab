// What the scripts in this folder share.

pub fn check(holds: Bool, rule: Str) {
  if holds { return }
  Console.print("this doesn't hold: {rule}")
  panic("a check failed")
}
