// Starts tasks as work turns up, for as long as the watch lasts.
import tasks

// tasks.workers only logs a panic or a lack of memory, and the watch would go on without that link.
unique type Unfinished {} cleanup crash()

// Stet exits with this after a panic anywhere else, so a supervisor sees the same for one here.
const panic_exit_code = 101

fn crash() { tasks.quit(panic_exit_code) }

// Gives each item that `next` returns a task of its own, until it's canceled. Once `next` has none,
// it's asked again when `more` is woken.
pub fn run<T: Owned>(
  more: tasks.Notify,
  next: concurrent nonblocking fn() -> T?,
  work: concurrent fn(T),
) {
  tasks.workers(
    max_tasks: tasks.unlimited,
    () => more.wait_for_item(next),
    item => {
      unfinished = Unfinished {}
      work(item)
      unfinished.cancel_cleanup()
    },
  )
}
