// The hours of each day that a report covers. A log's clock is in seconds, and goes on past a day.
const day = 24 * 3600

type Second = Int where 0 <= it <= day

// They run up to `until`, which isn't included, and through midnight if that's the earlier.
pub data Hours { from: Second, until: Second } where from < day and from != until

pub const whole_day = Hours { from: 0, until: day }

pub Hours is Shown {
  fn text(self) -> Text { "{time_text(@from)}-{time_text(@until)}" }
}

pub Hours is FromText {
  misfit = "must be two different times, as in 06:00-09:00"

  fn read(text: Str) -> Hours? {
    (first, second) = text.cut('-')
    from = try parse_time(first)
    until = try parse_time(try second)
    if from == day or from == until { return none }
    Hours { from, until }
  }
}

fn time_text(time: Second) -> Text { "{(time / 3600).zero_pad(2)}:{(time / 60 % 60).zero_pad(2)}" }

// Reads HH:MM, from 00:00 to 24:00.
fn parse_time(text: Str) -> Second? {
  (hour_digits, some(minute_digits)) = text.cut(':') else return none
  if hour_digits.size != 2 or minute_digits.size != 2 { return none }
  minutes = try minute_digits.parse_digits(10)
  if minutes >= 60 { return none }
  Second.of(3600 * (try hour_digits.parse_digits(10)) + 60 * minutes)
}

pub fn Hours.has(self, clock: Size) -> Bool {
  time = clock % day
  if @from < @until { @from <= time < @until } else { time >= @from or time < @until }
}

// Counts the seconds from `start` up to `end` that are within the hours, however many days that is.
pub fn Hours.seconds_in(self, start: Size, end: Size) -> Size {
  require start <= end
  claim result == range_list(start, end).count(clock => @has(clock)) by {
    counts_up(self, start, end)
  }

  claim result <= end - start
  claim if self == whole_day { result == end - start }

  @seconds_before(end) - @seconds_before(start)
}

fn Hours.seconds_before(self, clock: Size) -> Int {
  clock / day * @since_midnight(day) + @since_midnight(clock % day)
}

fn Hours.since_midnight(self, time: Second) -> Int {
  since_from = max(time - @from, 0)
  if @from < @until { min(since_from, @until - @from) } else { min(time, @until) + since_from }
}

proof fn counts_up(hours: Hours, start: Size, end: Size) {
  require start <= end
  claim hours.seconds_before(end) - hours.seconds_before(start)
    == range_list(start, end).count(clock => hours.has(clock))

  if start < end { counts_up(hours, start, end - 1) }
}

// No second is paid for at two rates, or at none, if the day is divided at any two times.
pub proof fn the_rest_has_the_other_seconds(hours: Hours, rest: Hours, start: Size, end: Size) {
  require rest.from == hours.until % day, rest.until == hours.from, start <= end
  claim hours.has(start) != rest.has(start)
  claim hours.seconds_in(start, end) + rest.seconds_in(start, end) == end - start
}
