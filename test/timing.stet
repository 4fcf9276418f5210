// What the timed scripts in this folder share. It has no main, so it isn't run as a script.

pub const time_limit = 2s

// The scripts run side by side, so a job that's slow gets more tries.
const max_tries = 3

// How long a job took, and what it was allowed.
pub data Trial { time: Duration, limit: Duration }

// Whether the job, which returns how long it took, can be done within the time limit.
pub fn is_quick<E>(label: Str, job: fn() -> Duration fails E) -> Bool {
  passes(label, () => Trial { time: job(), limit: time_limit })
}

// The same, for a job that has a limit of its own.
pub fn passes<E>(label: Str, job: fn() -> Trial fails E) -> Bool {
  for _ in 0..max_tries {
    trial = job()
    if report(label, trial) { return true }

    // A busy machine doesn't explain this, and more tries could take minutes.
    if trial.time > max(trial.limit * 5, 1s) { break }
  }

  false
}

// Prints how a trial went, and returns whether it was within its limit.
pub fn report(label: Str, trial: Trial) -> Bool {
  is_in_time = trial.time < trial.limit
  Console.print("{label}: {trial.time}, {if is_in_time { "within" } else { "OVER" }} {trial.limit}")
  is_in_time
}

pub fn time_of<E>(work: fn() -> () fails E) -> Duration {
  start = Clock.monotonic()
  work()
  Clock.monotonic() - start
}

pub fn exit_code(results: [Bool]) -> u8 {
  if results.has(false) { 1 } else { 0 }
}
