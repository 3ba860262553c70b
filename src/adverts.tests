// Adverts that are in a show or use a song, and songs that are in an album.
import ./peaks { Peak }
import ./trials { Holding, JinglePeaks, Pause, Place, held_as, lines_in, runs_in }
import ./tunes { delayed, excerpt, higher, tune }

type TalkPeaks = Int where 0 <= it <= 150
type Advert = first | second
type Placing = before | after | over | in_place
type Breath = Int where 0 <= it <= 40  // In peaks too, which is up to four seconds.

// Some talk, and then one of two adverts. With no talk, the show is like an album.
data Slot { talk: TalkPeaks, advert: Advert, is_played: Bool }

test "what's played on its own is logged as if no longer recording had it" (
  seed: u16,
  sizes: [JinglePeaks; 2],
  slots: [Slot; 5],
  was_show_on: Bool,
) {
  // The show opens with 19 seconds of its own, and the slots fill under half of it.
  adverts = [tune(seed + 1_000, sizes[0]), tune(seed + 2_000, sizes[1])]
  var show = tune(seed, 3000), heard = List<Peak>(), at = 200
  for slot in slots {
    advert = delayed(adverts[Int(slot.advert)], 6 * (at + slot.talk))
    at += slot.talk + advert.size
    show[at - advert.size..at].copy_from(advert)
    if slot.is_played { heard.extend(advert) }
  }

  // The adverts come just where the show has them, and perhaps after it has been stopped.
  if heard.is_empty() { return }
  lines = lines_in(adverts + [show], show[..if was_show_on { 80 } else { 0 }] + heard)
  expect lines[Int(was_show_on)..] == lines_in(adverts, heard)

  // With any of its own sound, the show gets the whole play.
  expect lines_in(adverts + [show], show[170..at]).map(line => line.recording) == [2]
}

test "songs that are played back to back are their album, once three quarters of it is heard" {
  songs = List.filled_by(5, i => tune(i, 200))
  album = List.filled_by(5, i => delayed(songs[i], 1200 * i)).flatten()
  expect runs_in(songs + [album], album[200..800]).map(play => play.0) == [1, 2, 3]
  expect runs_in(songs + [album], album[200..]).map(play => play.0) == [5]
}

test "an advert that uses a song keeps its line, wherever it's played beside or over that song" (
  seed: u16,
  used: Place,
  placing: Placing,
  place: Place,
  breath: Breath,
  holding: Holding,
) {
  // The song ends with what leads up to the advert's music, and begins with what follows it.
  var song = tune(seed, 700)
  song[630..].copy_from(excerpt(tune(seed, 700), used - breath - 70, 69, 630))
  song[..70].copy_from(excerpt(tune(seed, 700), used + 100 + breath, 69, 0))
  promo = (excerpt(song, used, 99, 0) + higher(tune(seed, 100))).sorted()
  (song_at, promo_at) = match placing {
    :before => (100 + breath, 0)
    :after => (0, 700 + breath)
    :over | :in_place => (0, place)
  }

  // If the song plays on in step with the advert's music, either title will do.
  if promo_at - song_at == used { return }
  heard = if placing is :in_place { song[..place] + song[place + 100..] } else { copy song }
  broadcast = delayed(heard, 6 * song_at) + delayed(promo, 6 * promo_at)
  lines = lines_in([promo] + held_as(holding, song, 560), broadcast, are_mixed: true)
  expect lines.all(line => line.recording <= 1) and lines.any(line => line.recording == 1)
  [line] = lines.filter(line => line.recording == 0) else panic("the advert needs one line")
  expect (line.start - 96 * promo_at / 1000).abs() <= 1 and line.end - line.start >= 9
}

test "an advert isn't taken for the rest of a show that was stopped just before it" (pause: Pause) {
  store = tune(2, 60)
  show = tune(1, 200) + delayed(store, 1200) + tune(1, 700)[260..]
  late = 700 + pause / 2
  expect runs_in([show, store], show[..200] + delayed(store, 1200 + late)).map(play => play.0)
    == [0, 1]

  // Nor is it taken for the beginning of a show that's joined just after it.
  expect runs_in([show, store], store + excerpt(show, 260, 99, 60 + late / 6)).map(play => play.0)
    == [1, 0]
}

test "an advert that uses a song isn't taken for the rest of it, if it's paused just there" {
  song = tune(1, 500)
  promo = (excerpt(song, 200, 99, 0) + higher(tune(2, 100))).sorted()
  broadcast = song[..200] + delayed(promo, 1300) + delayed(song[200..], 800)
  expect lines_in([song, song[..240], promo], broadcast, are_mixed: true)
      .map(line => line.recording)
    == [0, 2, 0]
}
