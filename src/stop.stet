// The two ways in which a task learns that it has to stop. A claim can't name the functions of
// `tasks`, so loops that may only end at a stop call these.
import tasks

// Returns false if a stop cut the sleep short.
pub fn sleep(time: Duration) -> Bool { tasks.sleep(time) is :woke }

pub fn is_due() -> Bool { tasks.is_canceled() }

pub spec fn was_seen() -> Bool { sleep returned false or is_due returned true }
