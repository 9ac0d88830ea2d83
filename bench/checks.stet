// Checks and times the answers of the scripts in test/ and bench/.

const usual_limit = 10s

pub data WrongAnswer { question: Text }
pub data SlowJob { job: Text, took: Duration }

pub fn check(question: Str, is_right: Bool) {
  if not is_right { fail WrongAnswer { question } }
}

pub fn promptly<Answer, E>(
  job: Str,
  run: fn() -> Answer fails E,
  limit: Duration = usual_limit,
) -> Answer fails E | SlowJob {
  start = Clock.monotonic()
  answer = run()
  took = Clock.monotonic() - start
  if took >= limit { fail SlowJob { job, took } }
  answer
}

pub fn check_promptly<E>(
  question: Str,
  is_right: fn() -> Bool fails E,
  limit: Duration = usual_limit,
) fails E | SlowJob | WrongAnswer {
  check(question, promptly(question, is_right, limit))
}
