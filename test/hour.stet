// An hour of a small station's output.
import ./station { Station }

fn main() {
  Station { songs: 20, notices: 10, hours: 1, hiss: 200.0 }.rehearse()
}
