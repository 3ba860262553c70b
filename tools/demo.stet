// Makes up the sound for README.md's example, in the folder demo.
import io
import /test/studio

fn main() { write_sound() }

// A library of two songs and an advert, and three minutes of a station that plays them.
pub fn write_sound() {
  (lagoon, reef, store) = (studio.song(1, 70.0), studio.song(2, 50.0), studio.speech(3, 10.0))
  io.make_folders("demo/library/ads")
  io.save("demo/library/Lagoon.raw", lagoon.raw())
  io.save("demo/library/Reef.raw", reef.raw())
  io.save("demo/library/ads/Store.raw", store.raw())

  var day = studio.silence(180.0)
  day.mix_in(0.0, reef)
  day.mix_in(50.0, store)
  day.mix_in(60.0, studio.speech(4, 50.0))  // The presenter, who isn't in the library.
  day.mix_in(110.0, lagoon)
  day.turn_down(140.0, 10.0, 0.25)
  day.mix_in(140.0, store)
  io.save("demo/day.raw", day.raw())
}
