// The index file, which holds the library's titles and its table.
//
// It's read and written a piece at a time, so that the table is never in memory twice. Every number
// is 32-bit and little-endian:
//
//   8 bytes     "AIRPLAY", and the version
//   4 numbers   how many boundaries, starts and entries there are, and the titles' size in bytes
//   the table   its boundaries, starts and entries
//   the titles  in UTF-8, each followed by a zero byte
//   1 number    the CRC-32 of all that's before it
import crc
import io
import ./packing { Packed }
import ./pairs { Hash }
import ./table { Table }

const signature = "AIRPLAY"

// Raise this whenever the layout changes, or the way that peaks are found or hashed. It has to be a
// control character that isn't used in text, so skip 9 to 13.
const version: u8 = 1

const header_size = 24
const piece_words = 16_384

pub data Index { titles: List<Text>, table: Table } where titles.size == table.recordings()

pub table Problem | message: Str {
  not_an_index    | "isn't an index"
  other_version   | "was made by another version, so index the library again"
  damaged         | "is damaged, so index the library again"
}

pub type OtherFile {}

// Whether saving an index here would replace some other kind of file, such as a recording.
pub fn is_other_file(path: Path) -> Bool {
  claim if succeeds and not result {
    any io.stat(asked) returned found {
      asked == path
        and if found is some(stat) {
          stat.kind is :file
            and (stat.size == 0 or every contents: List<u8> {
              if io.holds(path.display(), contents) {
                contents.starts_with("AIRPLAY") and not is_writing(contents)
              }
            })
        }
    }
  }

  stat = io.stat(path) else return false
  stat.kind is not :file or (stat.size != 0 and not has_signature(io.open(path)))
}

// Whether a person could have typed it, in any language.
spec fn is_writing(contents: [u8]) -> Bool {
  every byte in contents { byte >= ' ' or '\t' <= byte <= '\r' }
}

// A report may begin with the same word, but then it goes on with text, and not with a version.
fn has_signature(file: io.File) -> Bool {
  start = file.read_exact(0, signature.size + 1) else return false
  start.starts_with(signature) and start[signature.size] is 0..=8 | 14..=31
}

spec fn has_words(contents: [u8], at: Int, words: [u32]) -> Bool {
  0 <= at
    and at + 4 * words.size <= contents.size
    and every i, word in words { word == contents.load_le32(at + 4 * i) }
}

// Whether the file has a table's lists, and ends with the checksum of every byte before that.
spec fn is_intact(contents: [u8], boundaries: [u32], starts: [u32], entries: [u32]) -> Bool {
  contents.size >= 28
    and contents.load_le32(contents.size - 4) == crc.crc32_of(0, contents[..contents.size - 4])
    and contents.load_le32(8) == boundaries.size
    and contents.load_le32(12) == starts.size
    and contents.load_le32(16) == entries.size
    and has_words(contents, 24, boundaries)
    and has_words(contents, 24 + 4 * boundaries.size, starts)
    and has_words(contents, 24 + 4 * (boundaries.size + starts.size), entries)
}

// `write` and `load` both claim `is_intact`, so the table that's loaded is the one that was saved.
pub proof fn table_reads_back(contents: [u8], packed: Packed, loaded: Table) {
  require is_intact(contents, packed.boundaries, packed.starts, packed.entries())
  require is_intact(contents, loaded.boundaries, loaded.starts, loaded.entries)
  claim loaded.boundaries == packed.boundaries
    and loaded.starts == packed.starts
    and loaded.entries == packed.entries()
  claim every hash: Hash {
    every position: u32 { loaded.holds(hash, position) == packed.holds(hash, position) }
  }
}

// The file is replaced all at once, or not at all. It's checked here, since reading a library can
// take long enough for a recording to appear in its place.
pub fn save(titles: [Text], packed: Packed, path: Path) {
  require titles.size == packed.boundaries.size - 1
  claim before io.save_with(path: replaced) { last is_other_file(replaced) returned false }
  claim never uses files except [files.read, io.save_with]

  if is_other_file(path) { fail OtherFile {} }
  io.save_with(path, add => { _ = write(titles, packed, add) })
}

fn write(titles: [Text], packed: Packed, add: fn([u8]) fails io.Error) -> Output {
  claim if succeeds {
    is_intact(result.written, packed.boundaries, packed.starts, packed.entries())
  }

  title_bytes = titles.flat_map(title => concat([title, [0]]))
  entries = packed.parts.sum(part => part.size)
  prove entries == packed.entries().size
  var output = Output {}
  output.bytes(concat([signature, [version]]), add)
  output.words(
    [u32(packed.boundaries.size), u32(packed.starts.size), u32(entries), u32(title_bytes.size)],
    add,
  )
  spec header = output.written
  prove header.size == 24
    and header.load_le32(8) == packed.boundaries.size
    and header.load_le32(12) == packed.starts.size
    and header.load_le32(16) == entries
  output.words(packed.boundaries, add)
  output.words(packed.starts, add)
  spec before = output.written
  for at, part in packed.parts {
    invariant is_extended(before, output.written, packed.parts[..at].flat_map(earlier => earlier))

    output.words(part, add)
  }

  output.bytes(title_bytes, add)
  spec body = output.written
  output.words([output.checksum], add)
  prove output.written[..output.written.size - 4] == body
  prove header.is_prefix_of(output.written)
  output
}

type Output { checksum: u32 = 0, written: ProofOnly<List<u8>> = proof_only([]) }
  claim @checksum == crc.crc32_of(0, @written)

spec fn is_extended(before: [u8], after: [u8], words: [u32]) -> Bool {
  before.is_prefix_of(after)
    and after.size == before.size + 4 * words.size
    and has_words(after, before.size, words)
}

fn Output.bytes(edit self, bytes: [u8], add: fn([u8]) fails io.Error) {
  claim if succeeds { @written == old @written + bytes }

  add(bytes)
  (@checksum, @written) = (crc.crc32(@checksum, bytes), proof_only(@written + bytes))
}

fn Output.words(edit self, words: [u32], add: fn([u8]) fails io.Error) {
  claim if succeeds { is_extended(old @written, @written, words) }

  for number in 0..words.size.ceil_div(piece_words) {
    invariant is_extended(old @written, @written, words[..min(number * piece_words, words.size)])

    part = words[number * piece_words..].first_items(piece_words)
    var piece = List.filled(4 * part.size, u8(0))
    for i, word in part {
      invariant piece.size == 4 * part.size and has_words(piece, 0, part[..i])

      piece.store_le32(4 * i, word)
    }

    @bytes(piece, add)
  }
}

pub fn load(path: Path) -> Index {
  claim never uses files except [files.read]
  claim every contents: List<u8> {
    if succeeds and io.holds(path.display(), contents) {
      is_intact(contents, result.table.boundaries, result.table.starts, result.table.entries)
    }
  }

  var input = Input { file: io.open(path) }
  if not has_signature(input.file) { fail Problem.not_an_index }
  header = input.bytes(header_size)
  if header[signature.size] != version { fail Problem.other_version }

  // The counts are checked against the file before any memory is set aside for them.
  counts = header[8..].load_le32s(count => Int(count))
  size = header_size + 4 * (counts[0] + counts[1] + counts[2]) + counts[3] + 4
  if size != input.file.size() { fail Problem.damaged }

  boundaries = input.words(counts[0])
  starts = input.words(counts[1])
  entries = input.words(counts[2])
  title_bytes = input.bytes(counts[3])
  checksum = input.checksum
  if input.words(1) != [checksum] { fail Problem.damaged }

  loaded = table.from_parts(boundaries, starts, entries) else fail Problem.damaged
  text = title_bytes.utf8() else fail Problem.damaged
  var titles: List<Text> = text.split(0).map(title => copy title)
  if titles.pop() != "" or titles.size != loaded.recordings() { fail Problem.damaged }
  Index { titles, table: loaded }
}

type Input { file: io.File, at: Size = 0, checksum: u32 = 0 }

spec fn Input.has_read(self, contents: [u8]) -> Bool {
  @at <= contents.size and @checksum == crc.crc32_of(0, contents[..@at])
}

fn Input.bytes(edit self, size: Size) -> List<u8> {
  claim if succeeds {
    @at == old @at + size and result.size == size and @file.name == old @file.name
  }

  claim every contents: List<u8> {
    if succeeds and io.holds(@file.name, contents) and (old self).has_read(contents) {
      @has_read(contents) and result == contents[old @at..@at]
    }
  }

  bytes = @file.read_exact(@at, size) else fail Problem.damaged
  @at += size
  @checksum = crc.crc32(@checksum, bytes)
  bytes
}

fn Input.words(edit self, count: Size) -> List<u32> {
  claim if succeeds {
    @at == old @at + 4 * count and result.size == count and @file.name == old @file.name
  }

  claim every contents: List<u8> {
    if succeeds and io.holds(@file.name, contents) and (old self).has_read(contents) {
      @has_read(contents) and has_words(contents, old @at, result)
    }
  }

  var words = List.filled(count, u32(0))
  for number in 0..count.ceil_div(piece_words) {
    spec done = min(number * piece_words, count)

    invariant words.size == count and @at == old @at + 4 * done and @file.name == old @file.name
    invariant every contents: List<u8> {
      if io.holds(@file.name, contents) and (old self).has_read(contents) {
        @has_read(contents) and has_words(contents, old @at, words[..done])
      }
    }

    start = number * piece_words
    edit part = words[start..].first_items(piece_words)
    piece = @bytes(4 * part.size)
    for i, edit word in part { word = piece.load_le32(4 * i) }
  }

  words
}
