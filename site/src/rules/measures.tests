const row: List<Group> = [1, 0, 0, 1, 1, 1, 0, 0, 0, 0]

expect Measure.count.of(row) == 6
expect Measure.biggest_group.of([2, 0, 2, 1, 2, 3]) == 3
expect Measure.longest_run.of(row) == 4
expect Measure.longest_run.of([1, 1, 1, 0, 1]) == 3
expect Measure.changes.of(row) == 3
expect Measure.changes.of([0, 1, 0, 1]) == 3
expect Measure.place_of(3).of(row) == 7
expect Measure.place_of(6).of(row) == 10
expect Measure.place_of(7).of(row) == 11

test "before any card is turned, there's nothing to count" {
  measure: Measure = each(:count, :biggest_group, :longest_run, :changes)
  expect measure.of([]) == 0
}

test "the group that does better at a contest scores higher" {
  expect Contest.most.score(row, 0) > Contest.most.score(row, 1)
  expect Contest.fewest.score(row, 1) > Contest.fewest.score(row, 0)
  expect Contest.fewest.score(row, 2) > Contest.fewest.score(row, 1)
  expect Contest.first_run(3).score(row, 1) > Contest.first_run(3).score(row, 0)
  expect Contest.first_run(4).score(row, 0) > Contest.first_run(4).score(row, 1)
  expect Contest.first_run(5).score(row, 0) == Contest.first_run(5).score(row, 1)
}

test "runs and changes agree with searching the text of every row of two colors" {
  for bits in 0..1024 {
    colors: List<Group> = List.filled_by(10, at => (bits >> at) & 1)
    text = colors.map(color => "{color}").join("")
    longest = Measure.longest_run.of(colors)
    for length in 1..=10 {
      has_run = text.contains("0".repeat(length)) or text.contains("1".repeat(length))
      expect has_run == (length <= longest)
    }

    expect Measure.changes.of(colors) == text.replace("01", "0 1").replace("10", "1 0").size - 10
    is_black_first = (text.find_bytes("000") else 99) < (text.find_bytes("111") else 99)
    race = Contest.first_run(3)
    expect (race.score(colors, 0) > race.score(colors, 1)) == is_black_first
  }
}
