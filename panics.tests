// Lets a test expect a panic, and carry on.

import tasks

pub fn panics(call: concurrent fn()) -> Bool {
  tasks.isolated(() => call()) catch _ { return true }
  false
}
