// A whole day, with a library of 2,000 songs. It writes 8 GB in the folder that it's run from.
import /test/station { Station }

fn main() {
  Station { songs: 2000, notices: 200, hours: 24, hiss: 200.0 }.rehearse()
}
