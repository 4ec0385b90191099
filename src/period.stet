// A length of time that the file gives: the interval, the timeout or the half-life.
pub type Period = Duration where it > 0s
