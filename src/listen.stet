// Reads a recording of any length, and keeps only its peaks.
//
// The input is cut into blocks that overlap enough to be searched separately, on every core. The
// peaks are the same wherever the cuts fall.
import cores
import io
import ./peaks { Peak, Search }
import ./samples { Decoder, Format, Resampler }
import ./spectrum { Transform, frame_size, sample_rate }
import ./tiles { hop, lanes, tile_samples, zeros }

// A file's block is read a little at a time, so it can be long enough to make its margins cheap.
const file_block_bytes = 24_000_000
const max_block_frames = 32 * block_unit
const read_bytes = 81_920

// A stream's block waits in memory.
const stream_block_bytes = 3_000_000
const min_chunk_bytes = 4096

// `stray_bytes` is the size of an incomplete last sample.
pub data Length { bytes: Size, frames: Size, stray_bytes: Size }

// Whether the frames, of 16 ms each, are just enough to hold the whole samples.
pub spec fn Length.is_right_for(self, format: Format) -> Bool {
  samples = @bytes / (2 * format.channels)
  16 * (@frames - 1) * format.rate < 1000 * samples <= 16 * @frames * format.rate
}

// Whether that's the size of the file, or where the stream was found to end.
pub spec fn is_input_size(bytes: Int) -> Bool {
  (any io.File.size(_) returned size { size == bytes })
    or any io.Reader.fill(input, _) returned count { count == 0 and input.position() == bytes }
}

pub data Sound { peaks: List<Peak>, frames: Size, stray_bytes: Size }

// Each block but the last is a multiple of this long.
pub const block_unit = 512

pub data Block { first_frame: Size, frames: Size }

pub type Listener { pub readonly format: Format, resampler: Resampler }
  claim @resampler.format == @format

pub fn Listener.new(format: Format) -> Listener {
  Listener { format, resampler: Resampler(format) }
}

pub fn Listener.listen(self, path: Path) -> Sound {
  (found, length) = @fold(
    path,
    List<Peak>(),
    (_, take peaks) => peaks,
    (edit found, take more) => found.append(more),
  )

  Sound { peaks: found, frames: length.frames, stray_bytes: length.stray_bytes }
}

// Gives each block's peaks to `study`, on the core that found them, and its results to `add` in
// order. It reads standard input if there's no path.
pub fn Listener.fold<S: Owned, R: Copy + Owned>(
  self,
  path: Path?,
  take initial: S,
  study: concurrent fn(Block, take List<Peak>) -> R,
  add: concurrent fn(edit S, take R),
) -> (S, Length) {
  claim if succeeds { result.1.is_right_for(@format) }
  claim if succeeds { is_input_size(result.1.bytes) }

  stream_frames = @block_frames(stream_block_bytes)
  file = open_file(path)
    else return @fold_stream(io.reader_or_stdin(path), stream_frames, initial, study, add)

  // Some of the system's own files say that they're empty, and aren't.
  if file.size() == 0 {
    return @fold_stream(file.into_reader(), stream_frames, initial, study, add)
  }

  @fold_file(file, @block_frames(file_block_bytes), initial, study, add)
}

fn Listener.block_frames(self, bytes: Size) -> Size {
  @frames_in(bytes).round_down(block_unit).clamp(block_unit, max_block_frames)
}

// Returns none if it can only be read in order, as a pipe can. A Reader then reports any problem.
fn open_file(path: Path?) -> io.File? {
  some(named) = path else return io.open_stdin()
  stat = try io.stat(named)
  if stat.kind is :file { io.open(named) } else { none }
}

// If the file grows, the new part is left out. If it shrinks, this fails.
fn Listener.fold_file<S: Owned, R: Copy + Owned>(
  self,
  file: io.File,
  block_frames: Size,
  take initial: S,
  study: concurrent fn(Block, take List<Peak>) -> R,
  add: concurrent fn(edit S, take R),
) -> (S, Length) {
  claim if succeeds {
    result.1.is_right_for(@format) and is_input_size(result.1.bytes)
  }

  size = file.size()
  frames = @frames_in(size)
  blocks = List.filled_by(frames.ceil_div(block_frames), number => {
    first_frame = number * block_frames
    Block { first_frame, frames: min(block_frames, frames - first_frame) }
  })

  total = cores.fold(blocks, :in_order, initial, block => {
    found = @peaks_in(block, size, (at, edit raw) => {
      if file.read_at(at, edit raw) < raw.size { fail file.error(:busy) }
    })

    study(block, found)
  }, add)

  (total, @length(size))
}

// Bytes of a stream, from offset `at`. Blocks share the chunks in which they overlap.
data Chunk { at: Size, bytes: Frozen<List<u8>> }

fn Chunk.end(self) -> Size { @at + @bytes.size }

type Stream {
  reader: io.Reader,
  chunks: List<Chunk> = [],
  next_frame: Size = 0,
  has_ended: Bool = false,
}

// How many bytes have come so far.
fn Stream.size(self) -> Size { @reader.position() }

// A block, the chunks that it needs, and how much of the stream had come by then.
data Delivery { block: Block, chunks: List<Chunk>, size: Size }

fn Listener.fold_stream<S: Owned, R: Copy + Owned>(
  self,
  take reader: io.Reader,
  block_frames: Size,
  take initial: S,
  study: concurrent fn(Block, take List<Peak>) -> R,
  add: concurrent fn(edit S, take R),
) -> (S, Length) {
  claim if succeeds { result.1.is_right_for(@format) }
  claim if succeeds and block_frames > 0 { is_input_size(result.1.bytes) }

  (total, stream) = cores.fold_stream(
    Stream { reader },
    (edit stream) => @next_block(edit stream, block_frames),
    :in_order,
    initial,
    delivery => {
      found =
        @peaks_in(delivery.block, delivery.size, (at, edit raw) => delivery.fetch(at, edit raw))
      study(delivery.block, found)
    },
    add,
  )

  prove if block_frames > 0 { stream.has_ended }
  (total, @length(stream.size()))
}

fn Delivery.fetch(self, at: Size, edit raw: [u8]) {
  for chunk in @chunks {
    (from, to) = (max(at, chunk.at), min(at + raw.size, chunk.end()))
    if from < to {
      raw[from - at..to - at].copy_from(chunk.bytes[from - chunk.at..to - chunk.at])
    }
  }
}

fn Listener.next_block(self, edit stream: Stream, block_frames: Size) -> Delivery? {
  // The blocks only stop once the stream has ended, and they have all of its frames.
  claim if succeeds and result is none and block_frames > 0 {
    stream.has_ended and stream.next_frame == @frames_in(stream.size())
  }

  claim if succeeds and stream.has_ended {
    if old stream.has_ended {
      stream.size() == (old stream).size()
    } else {
      is_input_size(stream.size())
    }
  }

  first_frame = stream.next_frame
  (start, end) = @resampler.byte_range(first_sample_for(first_frame), tiles_for(block_frames))
  stream.chunks.retain(chunk => chunk.end() > start)
  while stream.size() < end and not stream.has_ended {
    stream.has_ended = stream.reader.fill(min_chunk_bytes) == 0
    if stream.has_ended { break }
    at = stream.size()
    bytes = stream.reader.next() else panic("some bytes are buffered")
    stream.chunks.push(Chunk { at, bytes: Frozen.of(bytes) })
  }

  // Each block is read with a margin.
  prove if stream.size() >= end and block_frames > 0 {
    @frames_in(stream.size()) > first_frame
  } by {
    samples = (first_frame * hop + hop) * @format.rate / sample_rate
    prove stream.size() >= samples * @format.sample_bytes()
    prove stream.size() / @format.sample_bytes() >= samples
    prove samples * sample_rate > first_frame * hop * @format.rate
  }

  frames = min(block_frames, @frames_in(stream.size()) - first_frame)
  if frames == 0 { return none }
  stream.next_frame += frames
  Delivery { block: Block { first_frame, frames }, chunks: stream.chunks, size: stream.size() }
}

fn Listener.length(self, size: Size) -> Length {
  claim result.bytes == size and result.is_right_for(@format)

  Length { bytes: size, frames: @frames_in(size), stray_bytes: size % @format.sample_bytes() }
}

fn Listener.frames_in(self, size: Size) -> Size {
  (size / @format.sample_bytes() * sample_rate).ceil_div(@format.rate * hop)
}

// There's a margin of one group of frames on each side, and the last frames run on into a tile.
fn tiles_for(frames: Size) -> Size { frames.ceil_div(lanes) + 3 }

// Returns the first of the 8,000 Hz samples in the margin before a frame. Frame f is centered on
// sample f * hop.
fn first_sample_for(frame: Size) -> Int { (frame - lanes) * hop - frame_size / 2 }

// `fetch` fills a buffer from an offset in the input, which has `size` bytes.
fn Listener.peaks_in<E>(
  self,
  block: Block,
  size: Size,
  fetch: fn(Size, edit [u8]) fails E,
) -> List<Peak> {
  var decoder = Decoder(), transform = Transform(), search = Search(block.first_frame)
  var raw = List<u8>(), raw_start = 0
  (at_once, count) = (@resampler.tiles_at_once(), tiles_for(block.frames))
  var ring = List.filled(2 * at_once, [zeros; hop])
  for number in 0..count {
    if number % at_once == 0 {
      first = first_sample_for(block.first_frame) + number * tile_samples
      (start, end) = @resampler.byte_range(first, at_once)
      if number == 0 or end > raw_start + raw.size {
        raw.grow_to(max(end - start, read_bytes), 0)
        raw_start = start
        read_with_silence(start, edit raw, size - size % @format.sample_bytes(), fetch)
      }

      edit output = ring.chunk(number / at_once % 2, at_once)
      decoder.decode(@resampler, raw[start - raw_start..end - raw_start], first, edit output)
    }

    if number == 0 { continue }
    search.add((edit power) => {
      transform.run(ring[(number - 1) % ring.size], ring[number % ring.size], edit power)
    })
  }

  search.peaks(block.frames)
}

// What comes before the recording, and after its `size` bytes, is silence.
fn read_with_silence<E>(at: Int, edit raw: [u8], size: Size, fetch: fn(Size, edit [u8]) fails E) {
  (from, to) = ((-at).clamp(0, raw.size), (size - at).clamp(0, raw.size))
  raw[..from].fill(0)
  raw[to..].fill(0)
  if from < to { fetch(at + from, edit raw[from..to]) }
}
