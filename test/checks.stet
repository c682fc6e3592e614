// What the scripts that measure a call's cost have in common.

import tasks

// Stops a call that has had this much of the processor, however busy the machine is.
pub fn cpu(limit: Duration) -> tasks.Limits { tasks.Limits { cpu: :total(limit) } }

data Wrong { what: Text }

Wrong is Shown {
  fn text(self) -> Text { @what }
}

pub fn check(is_right: Bool, what: Str) {
  if not is_right { fail Wrong { what } }
}
