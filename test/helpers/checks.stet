// How the scripts time their calls and check the answers.

// Ends the script unless it's right. `what` finishes the sentence "it should be that".
pub fn check(is_right: Bool, what: Str) {
  if is_right { return }

  Console.print("it should be that {what}")
  panic("a check failed")
}

// Runs a call, and prints and returns how long it took.
pub fn measured<T: Owned, E>(title: Str, call: fn() -> T fails E) -> (T, Duration) fails E {
  started = Clock.monotonic()
  answer = call()
  time = Clock.monotonic() - started
  Console.print("{title}: {time.ms()} ms")
  (answer, time)
}

// Runs a call, which has to take less than the limit.
pub fn timed<T: Owned, E>(title: Str, call: fn() -> T fails E, limit: Duration = 10s) -> T fails E {
  (answer, time) = measured(title, call)
  check(time < limit, "the call takes under {limit}")
  answer
}
