import ./tunes { run_of, spaced, table_of, tune }

test "an echo across two plays of its recording isn't stored" {
  table = table_of([tune(1, 200), tune(2, 200)])
  for (run, count) in [
    (run_of(0, spaced(600, 1400, 10)), 2),
    (run_of(0, spaced(800, 1200, 10)), 2),
    (run_of(0, spaced(1600, 2400, 10)), 3),
    (run_of(0, spaced(400, 1600, 10)), 3),  // It's the strongest.
    (run_of(1, spaced(600, 1400, 10)), 3),
  ] {
    runs = [run_of(0, spaced(0, 1000, 10)), run_of(0, spaced(1000, 2000, 10)), run]
    var tracker = Tracker {
      min_votes: 12,
      past: Past(table),
      open: runs.map(one => OpenRun { run: one, offset: one.first_frame() }),
    }

    expect tracker.finish(table).size == count
  }
}
