// The arguments are in meters.
fn chord(track: Int, length: Int) -> Chord {
  Chord {
    track: track * 1_000,
    middle: 0.0,
    length: F64(length) * 1e3,
    end_error: 1.0,
    sure_length: length * 1_000,
  }
}

expect minimum_size([]) == 0
expect minimum_size([chord(5, 80)]) == 80
expect minimum_size([chord(0, 80), chord(10, 20)]) == 80
expect minimum_size([chord(0, 50), chord(30, 30)]) == 50
expect minimum_size([chord(0, 90), chord(60, 70)]) == 100

expect minimum_size([chord(-15_000_000, 1_800_000_000), chord(15_000_000, 1_800_000_000)])
  == 1_800_249_982

expect resolution([chord(0, 90_000), chord(0, 7), chord(0, 9_000_000)]) == 900_000
expect resolution([chord(0, 7)]) == 1_000

expect count_distinct([], 10) == 0
expect count_distinct([4, 4, 4], 10) == 1
expect count_distinct([20, 0, 10], 10) == 3
expect count_distinct([19, 0, 10], 10) == 2

type SmallTrack = Int where 0 <= it <= 30

test "three distinct tracks are found whenever there are three" (tracks: List<SmallTrack>) {
  has_three = tracks.any(b => tracks.any(a => b - a >= 10) and tracks.any(c => c - b >= 10))
  expect (count_distinct(tracks.map<Track>(it => it), 10) >= 3) == has_three
}
