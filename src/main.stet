// The command line: it reads the files, reports problems and chooses the exit code.
import cli
import io
import system
import ./index { Index }
import ./listen { Sound }
import ./samples { Channels, Format, Rate }
import ./table

const extension = ".raw"

// A second of clear sound has about 50 pairs.
const few_pairs = 50

// Works out what a radio station played, from raw samples (signed, 16-bit and little-endian).
type Command =
  | index(library: cli.File, IndexOptions)  // index the .raw files in a folder and below it

data IndexOptions {
  out: cli.File,           // where to save the index
  rate: Rate,              // samples a second, for each channel
  channels: Channels = 1,  // how many channels are interleaved
}

Command is cli.Cli
IndexOptions is cli.Cli { out as "--out INDEX", rate as "--rate HZ" }

type Refusal { message: Text }

fn main() -> u8 {
  command = cli.read<Command>("airplay") catch e { return cli.report(e) }
  run(command) catch e {
    message = match e {
      Refusal(refusal) => refusal.message
      io.Error(problem) => "{problem}"
      table.TooLarge(_) => "the library is too large for one index"
    }

    return io.report(1, "airplay: {system.unquoted_line(message)}")
  }

  0
}

fn run(command: Command) {
  match command {
    :index(library, options) => make_index(library, options)
  }
}

fn make_index(library: cli.File, options: IndexOptions) {
  if index.is_other_file(options.out.path()) {
    fail Refusal { message: "{options.out.text()} isn't an index, so it won't be replaced" }
  }

  files = io.walk(library.path(), _ => true).filter(entry => entry.stat.kind is not :folder)
  recordings = files.filter(file => file.name.ends_with_no_case_ascii(extension))
  if recordings.is_empty() {
    fail Refusal { message: "{library.text()} has no {extension} files" }
  }

  format = Format { rate: options.rate, channels: options.channels }
  sounds = recordings.map(file => read_sound(io.reader(file.path), file.name, format))
  (packed, pair_counts) = table.build(sounds)
  for i, file in recordings {
    if pair_counts[i] < few_pairs {
      note("{file.name} may never be recognized: it's too short, too quiet or too like the others")
    }
  }

  titles = recordings.map(file => copy file.name.first_bytes(file.name.size - extension.size))
  index.save(Index { titles, table: packed }, options.out.path())
  skipped = files.size - recordings.size
  if skipped > 0 {
    note("skipped {skipped.with_noun("file", "files")} without {extension}")
  }

  note("indexed {recordings.size.with_noun("recording", "recordings")}")
}

fn read_sound(take reader: io.Reader, name: Str, format: Format) -> Sound {
  sound = listen.listen(reader, format)
  if sound.stray_bytes > 0 {
    note("{name} ends in the middle of a sample: it's cut short, or in another format")
  }

  sound
}

fn note(message: Str) { Log.line("airplay: {system.unquoted_line(message)}") }
