import system { FakeDisk }
import ./listen { Sound }
import ./peaks { Peak }
import ./tunes

with Fs, Disk, FileInfo, FileControl = FakeDisk.new()

const sample_titles: List<Text> = ["Tālofa", "news/Tides"]

fn sample_table(peak_count: Size) -> Packed {
  sounds = List.filled_by(2, recording => {
    peaks = List.filled_by(peak_count, i => Peak(40 * i, u8(20 + recording + i * i % 61)))
    Sound { peaks, frames: 5 * peak_count, stray_bytes: 0 }
  })

  tunes.pack(sounds)
}

fn saved_bytes() -> List<u8> {
  save(sample_titles, sample_table(4), "index")
  io.read("index")
}

fn problem_with(bytes: [u8]) -> Problem? {
  Fs.files["index"] = copy bytes
  _ = load("index") catch Problem(problem) { return problem }
  none
}

test "an index reads back as it was saved" {
  packed = sample_table(each(0, 4, 3000))  // The last takes more than one piece.
  save(sample_titles, packed, "index")
  loaded = load("index")
  expect loaded.titles == sample_titles
  expect loaded.table.boundaries == packed.boundaries
  expect loaded.table.starts == packed.starts
  expect loaded.table.entries == packed.parts.flatten()
}

test "a change to any byte is noticed" {
  good = saved_bytes()
  for at in 0..good.size {
    var bytes = copy good
    bytes[at] ^= 0x10
    expect problem_with(bytes)
      == if at < 7 { :not_an_index } else if at == 7 { :other_version } else { :damaged }
  }
}

test "a file that's cut short, or too long, is refused" {
  good = saved_bytes()
  for size in 0..good.size {
    expect problem_with(good[..size]) == if size < 8 { :not_an_index } else { :damaged }
  }

  expect problem_with(good + [0]) == :damaged
}

fn with_new_checksum(take bytes: List<u8>) -> List<u8> {
  bytes.store_le32(bytes.size - 4, crc.crc32(0, bytes[..bytes.size - 4]))
  bytes
}

test "nonsense with a right checksum is refused too" {
  good = saved_bytes()
  expect problem_with(with_new_checksum(good)) is none

  // A first boundary that isn't 0, a third title, a title that isn't UTF-8, and one with no end.
  (at, byte) = each((24, 1), (good.size - 7, 0), (good.size - 7, 255), (good.size - 5, 65))
  var bytes = copy good
  bytes[at] = u8(byte)
  expect problem_with(with_new_checksum(bytes)) == :damaged
}

test "only an index, or an empty file, may be replaced" {
  _ = saved_bytes()
  io.save("empty", "")
  io.save("song.raw", "AIR")
  io.make_folders("folder")
  expect not is_other_file("index") and not is_other_file("empty") and not is_other_file("missing")
  expect is_other_file("song.raw") and is_other_file("folder")
}

test "a recording that has appeared since the first check isn't replaced" {
  expect not is_other_file("day.raw")
  io.save("day.raw", "samples")
  expect save(sample_titles, sample_table(4), "day.raw") fails OtherFile {}
  expect io.read_text("day.raw") == "samples"
}
