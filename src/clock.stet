// Times in a repeating timetable. All of them are whole seconds.
pub module

// A duration, or a time since the start of the period. The limit is that of a path's cost in the
// graph library, and is over a century.
pub type Seconds = Int where 0 <= it <= 0xffff_ffff

// How often something repeats: at least once a day.
pub type Period = Int where 1 <= it <= 86_400

// A lateness or a retiming, which is negative if it's early.
pub type Offset = Int where -0xffff_ffff <= it <= 0xffff_ffff

// Whether something that happens at `once`, and repeats, also happens at `time`.
pub spec fn happens_at(time: Int, once: Int, every_seconds: Period) -> Bool {
  (time - once).floor_mod(every_seconds) == 0
}

// Returns the time from `now` until the next repeat of something that happens at `once`. That's 0
// if it happens now.
pub fn wait_for(once: Int, every_seconds: Period, now: Int) -> Int {
  claim 0 <= result < every_seconds
  claim happens_at(now + result, once, every_seconds)
  claim every sooner in 0..result { not happens_at(now + sooner, once, every_seconds) }

  (once - now).floor_mod(every_seconds)
}

// Reads minutes, or minutes and seconds, as in "7" or "7:30".
pub fn parse(text: Str) -> Seconds? {
  (minute_digits, second_digits) = text.cut(':')
  minutes = try Seconds.of(try minute_digits.parse_digits(10))
  digits = second_digits else "00"
  seconds = try digits.parse_digits(10)
  if digits.size != 2 or seconds >= 60 { return none }
  Seconds.of(minutes * 60 + seconds)
}

// Like `parse`, but the text may start with a sign, as in "+2" or "-0:30".
pub fn parse_offset(text: Str) -> Offset? {
  if text.strip_prefix("-") is some(early) { return -(try parse(early)) }
  try parse(text.trim_prefix("+"))
}

// Writes minutes and seconds, as in "7:30" or "-0:30".
pub fn show(seconds: Int) -> Text {
  sign = if seconds < 0 { "-" } else { "" }
  "{sign}{seconds.abs() / 60}:{(seconds.abs() % 60).zero_pad(2)}"
}
