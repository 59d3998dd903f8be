// A plain call on a file blocks every task for as long as the disk hangs, as a lost share may.
import cores
import tasks

const time_limit = 5s

// Makes these calls on files, or fails with `cores.Interrupted` if they take too long.
pub fn in_time<E>(calls: concurrent fn() fails E) {
  tasks.limit_waits(time_limit, () => cores.without_blocking(calls))
}
