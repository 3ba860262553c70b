// Makes up a station's library and output, runs the built program on them, and marks its log.
//
// The output has songs and speech that aren't in the library, songs that are cut short, crossfades
// and announcements over songs. It's recorded with hiss, some distortion and a clock that's fast.
// The library holds one song in five twice, as a copy or as a shorter edit.
import error
import exec
import io
import parallel
import random
import ./studio { Tape }

const show_seconds = 600
const edit_seconds = 100.0
const slack = 3.0  // How many seconds a stretch's edge may be out.

pub data Station {
  songs: Int,
  notices: Int,
  hours: Int,
  hiss: F32,
  rate: Int = 8000,
  channels: Int = 1,
}

// Songs and notices are numbered, and those with high numbers aren't in the library.
data Piece { is_song: Bool, number: Int }

// A piece in the schedule. `at` is in seconds from the start of the day.
data Spot { piece: Piece, at: F64, seconds: F64, gain: F32, is_over_song: Bool = false }

data Line { start: Int, end: Int, title: Text }

fn Piece.title(self) -> Text {
  if @is_song { "song {@number}" } else { "notice {@number}" }
}

fn Piece.seconds(self) -> F64 {
  if @is_song { 150.0 + F64(@number * 37 % 120) } else { 4.0 + F64(@number * 7 % 27) }
}

fn Piece.render(self, seconds: F64, rate: Int) -> Tape {
  if @is_song {
    studio.song(@number, seconds, rate)
  } else {
    studio.speech(-1 - @number, seconds, rate)
  }
}

fn Piece.has_copy(self) -> Bool { @is_song and @number % 10 == 0 }
fn Piece.has_edit(self) -> Bool { @is_song and @number % 10 == 5 }

// Returns the title and the samples of each recording that the library has of this piece.
fn Piece.recordings(self, rate: Int, channels: Int) -> List<(Text, List<u8>)> {
  tape = @render(@seconds(), rate)
  var recordings: List<(Text, List<u8>)> = [(@title(), tape.raw(channels))]
  if @has_copy() { recordings.push(("{@title()} copy", tape.raw(channels))) }
  if @has_edit() {
    recordings.push(("{@title()} edit", tape.part(0.0, edit_seconds).raw(channels)))
  }

  recordings
}

fn Station.has(self, piece: Piece) -> Bool {
  piece.number < if piece.is_song { @songs } else { @notices }
}

// One piece in five isn't in the library.
fn Station.pick(self, is_song: Bool, edit rng: random.Rng) -> Piece {
  count = if is_song { @songs } else { @notices }
  Piece {
    is_song,
    number: if rng.chance(0.2) { count + rng.below(9999) } else { rng.below(count) },
  }
}

fn Station.show(self, number: Int) -> List<Spot> {
  var rng = random.new(number), spots = List<Spot>(), at = F64(number * show_seconds)
  end = at + F64(show_seconds)
  while at < end - 30.0 {
    song = @pick(true, edit rng)
    seconds = min(song.seconds() * if rng.chance(0.2) { 0.4 } else { 1.0 }, end - at)
    gain = F32(0.3 + 0.7 * rng.float())
    spots.push(Spot { piece: song, at, seconds, gain })
    notice = Spot { piece: @pick(false, edit rng), at: 0.0, seconds: 0.0, gain }
    length = notice.piece.seconds()
    if seconds > 100.0 and rng.chance(0.2) {
      spots.push(Spot { ..notice, at: at + 40.0, seconds: length, is_over_song: true })
    } else if at + seconds + length < end and rng.chance(0.6) {
      spots.push(Spot { ..notice, at: at + seconds, seconds: length })
      at += length + 2.0
    }

    at += seconds - 2.0 * rng.float()
  }

  spots
}

fn Station.record(self, number: Int) -> List<u8> {
  rate = @rate + @rate / 8000
  var tape = studio.silence(F64(show_seconds), rate)
  for spot in @show(number) {
    at = spot.at - F64(number * show_seconds)
    if spot.is_over_song { tape.turn_down(at, spot.seconds, 0.25) }
    tape.mix_in(at, spot.piece.render(spot.seconds, rate), spot.gain)
  }

  tape.add_hiss(@hiss, number)
  for edit sample in tape.samples { sample /= 1.0 + sample.abs() / 20_000.0 }
  tape.samples.truncate(show_seconds * @rate)
  tape.raw(@channels)
}

// Writes the folder "library" and the file "day.raw".
pub fn Station.write(self) {
  io.make_folders("library")
  pieces = List.filled_by(@songs, number => Piece { is_song: true, number })
    + List.filled_by(@notices, number => Piece { is_song: false, number })
  for batch in pieces.chunks(16) {
    for recordings in parallel.map(batch, piece => piece.recordings(@rate, @channels)) {
      for (title, raw) in recordings { io.save("library/{title}.raw", raw, durable: false) }
    }
  }

  io.save_with("day.raw", durable: false, add => {
    for hour in 0..@hours {
      for raw in parallel.filled_by(6, i => @record(6 * hour + i)) { add(raw) }
    }
  })
}

// Returns a line for each mistake in the log.
pub fn Station.mistakes(self, log: Str) -> List<Text> {
  lines = log.lines()[1..].map(parse_line)
  spots = List.filled_by(6 * @hours, number => @show(number)).flatten()
  var found = List<Text>(), end = 0
  for line in lines {
    if line.start != end or line.end <= line.start { found.push("gap or overlap at {line.start}") }
    end = line.end
    if line.title != "unknown" and not spots.any(spot => spot.explains(line)) {
      found.push("wasn't played: {line}")
    }
  }

  if end != 3600 * @hours { found.push("the log ends at {end}") }
  for spot in spots.filter(spot => @has(spot.piece)) {
    over = spots.first_where(other => other.is_over_song and other.at == spot.at + 40.0)
    own = lines.filter(line => spot.explains(line))
    needed = spot.seconds - (over?.seconds else 0.0) - slack * if over is none { 2.0 } else { 4.0 }
    if own.is_empty() or F64(own.sum(line => line.end - line.start)) < needed {
      found.push("missed: {spot}, with {own}")
    } else if own.size > if over is none { 1 } else { 2 } {
      found.push("split: {spot}, into {own}")
    }
  }

  found
}

fn Spot.explains(self, line: Line) -> Bool {
  @at - slack <= F64(line.start)
    and F64(line.end) <= @at + @seconds + slack
    and @may_be_called(line.title)
}

// A song that's cut short in the last quarter of its edit, or just after, sounds like the edit.
fn Spot.may_be_called(self, title: Str) -> Bool {
  if not @piece.has_edit() { return title == @piece.title() }

  (low, high) = (0.75 * edit_seconds, edit_seconds)
  if title == "{@piece.title()} edit" { return low <= @seconds <= high + slack }
  title == @piece.title() and not (low + slack <= @seconds <= high)
}

fn parse_line(line: Str) -> Line {
  cells = line.split('\t').list()
  Line { start: parse_time(cells[0]), end: parse_time(cells[1]), title: cells[4] }
}

fn parse_time(text: Str) -> Int {
  var seconds = 0
  for part in text.split(':') {
    seconds = 60 * seconds + (part.to_int() else panic("not a time"))
  }

  seconds
}

// Runs $PROGRAM in the working folder, and fails if its log has a mistake.
pub fn Station.rehearse(self) {
  program = Env.get("PROGRAM") else fail error.other("PROGRAM has to name the built program")
  @write()
  started = Clock.monotonic()
  _ = exec.output("{program} index library --out index --rate {@rate} --channels {@channels}")
  indexed = Clock.monotonic()
  log = exec.output("{program} log day.raw --index index --rate {@rate} --channels {@channels}")
  Console.print("indexed in {indexed - started}, and logged in {Clock.monotonic() - indexed}")
  mistakes = @mistakes(log)
  for mistake in mistakes { Console.print(mistake) }
  if not mistakes.is_empty() { fail error.other("the log has {mistakes.size} mistakes") }
}
