// Reads a recording of any length, and keeps only its peaks.
//
// The input is cut into blocks that overlap enough to be searched separately, on every core. The
// peaks are the same wherever the cuts fall.
import cores
import io
import ./peaks { Peak, Search }
import ./samples { Format, Resampler }
import ./spectrum { Transform, frame_size, sample_rate }
import ./tiles { hop, lanes, tile_samples }

const usual_block_frames = 1024  // About 16 seconds.

// `stray_bytes` is the size of an incomplete last sample.
pub data Sound { peaks: List<Peak>, frames: Size, stray_bytes: Size }

// `raw` begins at the input's sample number `first_sample`.
data Block { first_frame: Size, frames: Size, first_sample: Size, raw: List<u8> }

type Source {
  reader: io.Reader,
  format: Format,
  resampler: Resampler,
  block_frames: Size,
  bytes_seen: Size = 0,
  next_frame: Size = 0,
}

pub fn listen(
  take reader: io.Reader,
  format: Format,
  block_frames: Size = usual_block_frames,
) -> Sound {
  resampler = Resampler(format.rate)
  (found, source) = cores.fold_stream(
    Source { reader, format, resampler, block_frames },
    Source.next,
    :in_order,
    List<Peak>(),
    block => peaks_in(block, format, resampler),
    (edit found, take more) => found.append(more),
  )

  stray_bytes = source.bytes_seen % format.sample_bytes()
  Sound { peaks: found, frames: source.frames_seen(), stray_bytes }
}

fn Source.frames_seen(self) -> Size {
  (@bytes_seen / @format.sample_bytes() * sample_rate).ceil_div(@format.rate * hop)
}

fn Source.next(edit self) -> Block? {
  // Each block is read with a margin, so if no later frame has been seen, there is none.
  if @next_frame > 0 and @next_frame >= @frames_seen() { return none }

  (first, count) = signal_range(@next_frame, @block_frames)
  (start, end) = @resampler.input_range(first, count)
  first_sample = max(start, 0)
  sample_bytes = @format.sample_bytes()
  @reader.skip(first_sample * sample_bytes - @reader.position())
  wanted = (end - first_sample) * sample_bytes
  size = min(@reader.fill(wanted), wanted)
  @bytes_seen = @reader.position() + size

  first_frame = @next_frame
  frames = min(@block_frames, @frames_seen() - first_frame)
  if frames == 0 { return none }
  @next_frame += frames
  Block { first_frame, frames, first_sample, raw: copy @reader.buffered()[..size] }
}

// There's a margin of one group of frames on each side, and the last frames run on into a tile.
fn tiles_for(frames: Size) -> Size { frames.ceil_div(lanes) + 3 }

// Returns the first of the 8,000 Hz samples that these frames' peaks depend on, and their count.
// Frame f is centered on sample f * hop.
fn signal_range(first_frame: Size, frames: Size) -> (Int, Size) {
  ((first_frame - lanes) * hop - frame_size / 2, tiles_for(frames) * tile_samples)
}

fn peaks_in(block: Block, format: Format, resampler: Resampler) -> List<Peak> {
  (first, count) = signal_range(block.first_frame, block.frames)
  (start, end) = resampler.input_range(first, count)

  // What comes before the recording, and after it, is silence.
  var input = List.filled(end - start, F32(0))
  sample_bytes = format.sample_bytes()
  edit heard = input[block.first_sample - start..].first_items(block.raw.size / sample_bytes)
  samples.mix_down(block.raw[..heard.size * sample_bytes], format.channels, edit heard)

  signal = resampler.resample(input, first, count)
  var pair = [[tiles.zeros; hop]; 2]
  var transform = Transform()
  var search = Search()
  var found = List<Peak>()
  for number in 0..tiles_for(block.frames) {
    tiles.fill(edit pair[number % 2], signal.chunk(number, tile_samples))
    if number == 0 { continue }
    search.add(block.first_frame, edit found, (edit power) => {
      transform.run(pair[(number - 1) % 2], pair[number % 2], edit power)
    })
  }

  found.truncate(found.partition_point(peak => peak.frame() < block.first_frame + block.frames))
  found
}
