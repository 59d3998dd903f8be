// Logs a failure when it starts and when it ends, and not in every round that it lasts.
import system
import tasks

pub type Troubles { failing: Set<Text> = Set() }

pub fn Troubles.new() -> Troubles { Troubles {} }

// `problem` is none if the latest try worked.
pub fn Troubles.note(edit self, subject: Str, problem: Text?) {
  if tasks.is_canceled() { return }  // A shutdown makes every call fail.
  if problem is some(reason) {
    if @failing.add(subject) {
      Log.line(system.unquoted_line("trouble with {subject}: {reason}"))
    }
  } else if @failing.swap_remove(subject) {
    Log.line(system.unquoted_line("no more trouble with {subject}"))
  }
}
