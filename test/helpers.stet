// What the scripts here share.

pub fn verify(is_right: Bool) {
  if not is_right { panic("the database gave a wrong answer") }
}

pub fn time_of<E>(work: fn() fails E) -> Duration fails E {
  start = Clock.monotonic()
  work()
  Clock.monotonic() - start
}

// Times one try of a job, and keeps the fastest so far, so that other work on the machine can't
// fail a test.
pub fn keep_fastest<Job: Key + Plain, E>(
  edit fastest: Map<Job, Duration>,
  job: Job,
  work: fn() fails E,
) fails E {
  time = time_of(work)
  fastest[job] = min(time, fastest.get(job) else time)
}
