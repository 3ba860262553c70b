import ./tunes { table_of, tune }
import ./votes { Vote }

// Has a vote in every tenth frame of first..end.
fn steady(recording: Size, first: Size, end: Size) -> Run {
  votes = List.filled_by((end - first) / 10, i => {
    Vote { peak: Peak(8 * (first + 10 * i), 50), offset: first }
  })

  Run(recording, votes)
}

test "an echo across two plays of its recording isn't stored" {
  table = table_of([tune(1, 200), tune(2, 200)])
  for (run, count) in [
    (steady(0, 600, 1400), 2),
    (steady(0, 800, 1200), 2),
    (steady(0, 1600, 2400), 3),
    (steady(0, 400, 1600), 3),  // It's the strongest.
    (steady(1, 600, 1400), 3),
  ] {
    runs = [steady(0, 0, 1000), steady(0, 1000, 2000), run]
    var tracker = Tracker {
      min_votes: 12,
      past: Past(table),
      open: runs.map(one => OpenRun { run: one, offset: one.first_frame() }),
    }

    expect tracker.finish(table).size == count
  }
}
