// The command line: it reads the files, reports problems and chooses the exit code.
import cli
import cores
import io
import system
import time
import ./finder { Finder }
import ./hours { Hours, whole_day }
import ./index
import ./listen { Length, Listener, Sound }
import ./logbook
import ./packing { Packer }
import ./report
import ./samples { Channels, Format, Rate }
import ./saved { Logs }
import ./surveys { survey }
import ./table { Table }
import ./tally
import ./votes { Quorum }

const extension = ".raw"

// With fewer pairs than this, a recording could hardly get the 16 matches that it usually needs.
const few_pairs = 50

// Even slow music has several pairs a second. A recording that hasn't one in two seconds is mostly
// silence, or a loop whose pairs are too common.
const sparse_frames = 125

// Works out what a radio station played, from raw samples (signed, 16-bit and little-endian).
type Command =
  | index(library: cli.File, IndexOptions)  // index the .raw files in a folder and below it
  // print the log of a file, or of - for standard input
  | log(broadcast: cli.FileOrDash, LogOptions)
  // count each title's plays and airtime in saved logs, with - for standard input
  | report(logs: LogFiles, ReportOptions)

type LogFiles = List<cli.FileOrDash> where it.size > 0, "needs at least one log"

data IndexOptions {
  out: cli.File,           // where to save the index
  rate: Rate,              // samples a second, for each channel
  channels: Channels = 1,  // how many channels are interleaved
}

data LogOptions {
  index: cli.File,           // the library's index
  rate: Rate,                // samples a second, for each channel
  channels: Channels = 1,    // how many channels are interleaved
  start: time.TimeOfDay?,    // the time at which the broadcast begins
  min_matches: Quorum = 16,  // how many matches have to agree on a title
}

data ReportOptions {
  index: cli.File,           // the library's index
  each: Bool,                // print a line for each play
  hours: Hours = whole_day,  // report on just these hours of each day
}

Command is cli.Cli
IndexOptions is cli.Cli { out as "--out INDEX", rate as "--rate HZ" }

LogOptions is cli.Cli {
  index as "--index INDEX", rate as "--rate HZ", start as "--start HH:MM:SS"
}

ReportOptions is cli.Cli { index as "--index INDEX", hours as "--hours HH:MM-HH:MM" }

type Refusal { message: Text }

// Two of the command line's names are for one log.
type Repeat { first: Text, second: Text }

fn main() -> u8 {
  command = cli.read<Command>("airplay") catch e { return cli.report(e) }
  run(command) catch e {
    (code, message): (u8, Text) = match e {
      Refusal(refusal) => (1, refusal.message)
      io.Error(problem) => (1, "{problem}")
      packing.TooLarge(_) => (1, "the library is too large for one index")
      Repeat(names) =>
        (2, "{names.second} is the same log as {names.first}, so it would count twice")
    }

    return io.report(code, "airplay: {system.unquoted_line(message)}")
  }

  0
}

fn run(command: Command) {
  match command {
    :index(library, options) => make_index(library, options)
    :log(broadcast, options) => print_log(broadcast, options)
    :report(logs, options) => print_report(logs, options)
  }
}

fn make_index(library: cli.File, options: IndexOptions) {
  // The only file that it changes is one that has been found to be missing, empty or an index.
  claim before index.save(_, _, path) { index.is_other_file(path) returned false }
  claim never uses files except [files.read, index.save]

  // What it saves is the table that was packed.
  claim before index.save(_, saved, _) {
    any Packer.finish(_) returned packed { saved == packed }
  }

  not_an_index = Refusal { message: "{options.out.text()} isn't an index, so it won't be replaced" }
  if index.is_other_file(options.out.path()) { fail not_an_index }

  files = io.walk(library.path(), _ => true).filter(entry => entry.stat.kind is not :folder)
  recordings = files.filter(file => file.name.ends_with_no_case_ascii(extension))
  if recordings.is_empty() {
    fail Refusal { message: "{library.text()} has no {extension} files" }
  }

  format = Format { rate: options.rate, channels: options.channels }
  packed = read_library(recordings, format).finish()
  for i, file in recordings {
    frames = packed.boundaries[i + 1] - packed.boundaries[i]
    if packed.pair_counts[i] < few_pairs {
      note("{file.name} may never be recognized: it's too short, too quiet or too like the others")
    } else if packed.pair_counts[i] < frames / sparse_frames {
      note("most of {file.name} may never be recognized: it's too quiet, or repeats too often")
    }
  }

  titles = recordings.map(file => copy file.name.first_bytes(file.name.size - extension.size))
  index.save(titles, packed, options.out.path()) catch index.OtherFile(_) { fail not_an_index }
  skipped = files.size - recordings.size
  if skipped > 0 {
    note("skipped {skipped.with_noun("file", "files")} without {extension}")
  }

  note("indexed {recordings.size.with_noun("recording", "recordings")}")
}

fn print_log(broadcast: cli.FileOrDash, options: LogOptions) {
  claim never uses files except [files.read]

  // It prints the text of one log and nothing else, with the index's titles, from `--start`.
  claim if succeeds {
    any logbook.text(_, _, _) returned text { io.printed() == text.bytes }
  }

  claim before logbook.text(log, titles, clock) {
    clock == (if options.start is some(start) { start.ms_since_midnight() / 1000 } else { 0 })
      and any index.load(path) returned library {
        path == options.index.path()
          and titles == library.titles
          and any Finder.findings(finder, _, _) returned found {
            // Each title has `--min-matches` real matches, and a long recording's play has twice
            // that.
            found.are_real(library.table, finder.peaks())
              and found.are_clear(library.table, options.min_matches)
              and logbook.are_backed(log, found, library.table, options.min_matches)
          }
      }
  }

  claim before logbook.text(log, _, _) {
    any look_up(path, _, _, _) returned (_, length) {
      identical(path, broadcast.path())
        and logbook.covers(log, length.bytes / (2 * options.channels), options.rate)
    }
  }

  library = load_index(options.index)
  format = Format { rate: options.rate, channels: options.channels }
  name = if broadcast.file() is some(file) { file.text() } else { "standard input" }
  var (finder, length) = look_up(broadcast.path(), format, library.table, options.min_matches)
  check_ending(length.stray_bytes, name)
  found = finder.findings(library.table, library.titles)
  log = logbook.build(found, library.table, length.frames, options.min_matches)
  clock = if options.start is some(start) { start.ms_since_midnight() / 1000 } else { 0 }
  io.with_stdout(add => add(logbook.text(log, library.titles, clock)))
}

fn print_report(files: [cli.FileOrDash], options: ReportOptions) {
  claim never uses files except [files.read]

  refuse_repeats(files)
  lengths = report.lengths_in(load_index(options.index))
  var logs = Logs(has_untitled: lengths.has(""))
  for file in files {
    logs.read(file.text(), io.reader_or_stdin(file.path())) catch saved.BadLine(bad) {
      fail Refusal { message: "{file.text()}:{bad.number}: {bad.problem.message}" }
    }
  }

  text = if options.each {
    report.by_play(tally.find_plays(logs.lines, options.hours), logs, lengths)
  } else {
    report.by_title(tally.summarize(logs.lines, lengths, options.hours), lengths)
  }

  io.with_stdout(add => add(text))
}

// A pipe on standard input, or a file that's missing, has only its name to be known by.
type Identity = file(device: Int, inode: Int) | name(Text)

fn refuse_repeats(files: [cli.FileOrDash]) {
  var names = Map<Identity, Text>()
  for file in files {
    identity = identity_of(file)
    if names.get(identity) is some(first) { fail Repeat { first, second: file.text() } }
    names[identity] = file.text()
  }
}

fn identity_of(file: cli.FileOrDash) -> Identity {
  stat = if file.path() is some(path) {
    io.stat(path)
  } else if Stdin.stat_file() is :ok(redirected) {
    redirected
  } else {
    none
  }

  if stat is some(found) { :file(found.device, found.inode) } else { :name(file.text()) }
}

fn load_index(file: cli.File) -> index.Index {
  index.load(file.path()) catch index.Problem(problem) {
    fail Refusal { message: "{file.text()} {problem.message}" }
  }
}

fn look_up(broadcast: Path?, format: Format, table: Table, quorum: Quorum) -> (Finder, Length) {
  claim if succeeds { result.0.is_for(table) }
  claim if succeeds { result.0.min_votes() == quorum }
  claim if succeeds {
    listen.is_input_size(result.1.bytes) and result.1.is_right_for(format)
  }

  Listener(format).fold(
    broadcast,
    Finder(table, quorum),
    (block, take peaks) => survey(table, block, peaks),
    (edit so_far, take next) => so_far.add(table, next),
  )
}

// Each core reads a file of its own. But the cores share a file that's a large part of the library.
fn read_library(files: [io.WalkEntry], format: Format) -> Packer {
  listener = Listener(format)
  large = max(files.sum(file => file.stat.size) / 16, 10_000_000)
  var packer = Packer()
  for batch in files.chunks_by(file => file.stat.size > large) {
    if batch[0].stat.size > large {
      for file in batch { add_sound(edit packer, listener.listen(file.path), files) }
    } else {
      packer = cores.fold(
        batch,
        :in_order,
        packer,
        file => listener.listen(file.path),
        (edit so_far, take sound) => add_sound(edit so_far, sound, files),
      )
    }
  }

  packer
}

fn add_sound(edit packer: Packer, sound: Sound, files: [io.WalkEntry]) {
  check_ending(sound.stray_bytes, files[packer.recordings()].name)

  // allow(slow-guard): it reads each peak once, which costs far less than hashing it.
  packer.add(sound)
}

fn check_ending(stray_bytes: Size, name: Str) {
  if stray_bytes > 0 {
    note("{name} ends in the middle of a sample: it's cut short, or in another format")
  }
}

fn note(message: Str) { Log.line("airplay: {system.unquoted_line(message)}") }
