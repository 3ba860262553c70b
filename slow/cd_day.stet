// A whole day of CD-quality stereo, with 300 songs. It writes 29 GB in the folder that it's run
// from.
import /test/station { Station }

fn main() {
  Station { songs: 300, notices: 200, hours: 24, hiss: 200.0, rate: 44_100, channels: 2 }.rehearse()
}
