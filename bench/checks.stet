// Checks and times the answers of the scripts in test/, bench/ and slow/.

pub data WrongAnswer { question: Text }
pub data SlowJob { job: Text, took: Duration }

pub fn check(question: Str, is_right: Bool) {
  if not is_right { fail WrongAnswer { question } }
}

pub fn in_time<Answer, E>(job: Str, limit: Duration, run: fn() -> Answer fails E) -> Answer
    fails E | SlowJob {
  start = Clock.monotonic()
  answer = run()
  took = Clock.monotonic() - start
  if took >= limit { fail SlowJob { job, took } }
  answer
}

// Runs a job that's promised within 10 seconds.
pub fn promptly<Answer, E>(job: Str, run: fn() -> Answer fails E) -> Answer fails E | SlowJob {
  in_time(job, 10s, run)
}

pub fn check_promptly<E>(question: Str, is_right: fn() -> Bool fails E)
    fails E | SlowJob | WrongAnswer {
  check(question, promptly(question, is_right))
}
