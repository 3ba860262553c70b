// Reads a recording of any length, and keeps only its peaks.
//
// The input is cut into blocks that overlap enough to be searched separately, on every core. The
// peaks are the same wherever the cuts fall.
import cores
import io
import ./peaks { Peak, Search }
import ./samples { Decoder, Format, Resampler }
import ./spectrum { Transform, frame_size, sample_rate }
import ./tiles { hop, lanes, tile_samples }

const usual_block_frames = 1024  // About 16 seconds.

// `stray_bytes` is the size of an incomplete last sample.
pub data Sound { peaks: List<Peak>, frames: Size, stray_bytes: Size }

// `raw` begins at the input's sample number `first_sample`.
data Block { first_frame: Size, frames: Size, first_sample: Size, raw: List<u8> }

type Source {
  reader: io.Reader,
  format: Format,
  resampler: Resampler,
  block_frames: Size,
  bytes_seen: Size = 0,
  next_frame: Size = 0,
}

pub fn listen(
  take reader: io.Reader,
  format: Format,
  block_frames: Size = usual_block_frames,
) -> Sound {
  resampler = Resampler(format.rate)
  (found, source) = cores.fold_stream(
    Source { reader, format, resampler, block_frames },
    Source.next,
    :in_order,
    List<Peak>(),
    block => peaks_in(block, format, resampler),
    (edit found, take more) => found.append(more),
  )

  stray_bytes = source.bytes_seen % format.sample_bytes()
  Sound { peaks: found, frames: source.frames_seen(), stray_bytes }
}

fn Source.frames_seen(self) -> Size {
  (@bytes_seen / @format.sample_bytes() * sample_rate).ceil_div(@format.rate * hop)
}

fn Source.next(edit self) -> Block? {
  // Each block is read with a margin, so if no later frame has been seen, there is none.
  if @next_frame > 0 and @next_frame >= @frames_seen() { return none }

  decoder = Decoder(@format, @resampler)
  (start, end) = decoder.input_range(first_sample_for(@next_frame), tiles_for(@block_frames))
  first_sample = max(start, 0)
  sample_bytes = @format.sample_bytes()
  @reader.skip(first_sample * sample_bytes - @reader.position())
  wanted = (end - first_sample) * sample_bytes
  size = min(@reader.fill(wanted), wanted)
  @bytes_seen = @reader.position() + size

  first_frame = @next_frame
  frames = min(@block_frames, @frames_seen() - first_frame)
  if frames == 0 { return none }
  @next_frame += frames
  Block { first_frame, frames, first_sample, raw: copy @reader.buffered()[..size] }
}

// There's a margin of one group of frames on each side, and the last frames run on into a tile.
fn tiles_for(frames: Size) -> Size { frames.ceil_div(lanes) + 3 }

// Returns the first of the 8,000 Hz samples in the margin before a frame. Frame f is centered on
// sample f * hop.
fn first_sample_for(frame: Size) -> Int { (frame - lanes) * hop - frame_size / 2 }

fn peaks_in(block: Block, format: Format, resampler: Resampler) -> List<Peak> {
  var decoder = Decoder(format, resampler), transform = Transform(), search = Search()
  var raw = List<u8>(), found = List<Peak>()
  (at_once, count, sample_bytes) =
    (decoder.tiles_at_once(), tiles_for(block.frames), format.sample_bytes())
  var ring = List.filled(2 * at_once, [tiles.zeros; hop])
  for number in 0..count {
    if number % at_once == 0 {
      first = first_sample_for(block.first_frame) + number * tile_samples
      (start, end) = decoder.input_range(first, at_once)

      // What comes before the recording, and after it, is silence.
      (from, to) = (start - block.first_sample, end - block.first_sample)
      heard = block.raw.size / sample_bytes
      raw.clear()
      raw.grow_to(max(min(to, 0) - from, 0) * sample_bytes, 0)
      raw.extend(block.raw[from.clamp(0, heard) * sample_bytes..to.clamp(0, heard) * sample_bytes])
      raw.grow_to((end - start) * sample_bytes, 0)
      decoder.decode(raw, first, edit ring.chunk(number / at_once % 2, at_once))
    }

    if number == 0 { continue }
    search.add(block.first_frame, edit found, (edit power) => {
      transform.run(ring[(number - 1) % ring.size], ring[number % ring.size], edit power)
    })
  }

  found.truncate(found.partition_point(peak => peak.frame() < block.first_frame + block.frames))
  found
}
