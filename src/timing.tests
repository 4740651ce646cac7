const no_gap = Limits { gap_ms: 0, max_lead_ms: 500, max_linger_ms: 1_000 }

// Each passage is the start and end of its speech, and the time that it needs.
fn windows(
  passages: [(Int, Int, Int)],
  cuts: [Int] = [],
  limits: Limits = no_gap,
) -> List<(Int, Int)> {
  speeches = passages.map(((start, end, _)) => Span { start, end })
  demands = passages.map(((_, _, need)) => Demand { need, wish: need })
  rooms = rooms_for(speeches, take_turns(speeches), demands, cuts, limits)
  windows_in(rooms).map(window => (window.start, window.end))
}

test "a passage that fits its speech borrows nothing" {
  expect windows([(1_000, 3_000, 2_000)]) == [(1_000, 3_000)]
  expect windows([]) == []
}

test "a passage stays on first, then comes early, and never past the limits" {
  expect windows([(1_000, 3_000, 2_600)]) == [(1_000, 3_600)]
  expect windows([(1_000, 3_000, 3_200)]) == [(800, 4_000)]
  expect windows([(1_000, 3_000, 9_000)]) == [(500, 4_000)]
  expect windows([(100, 3_000, 9_000)]) == [(0, 4_000)]
}

test "borrowing stops at a shot change" {
  expect windows([(1_000, 3_000, 9_000)], [100, 900, 2_000, 3_300, 3_500]) == [(900, 3_300)]
  expect windows([(1_000, 3_000, 9_000)], [1_000, 3_000]) == [(1_000, 3_000)]
}

test "a passage comes early so that the next can have the pause between them" {
  expect windows([(1_000, 2_000, 1_400), (2_400, 3_400, 1_400)], [3_400])
    == [(600, 2_000), (2_000, 3_400)]
}

test "a passage that can't fit leaves the pause to one that can" {
  expect windows([(1_000, 2_000, 9_000), (2_400, 3_400, 1_300)], [3_400])
    == [(500, 2_100), (2_100, 3_400)]
}

test "nobody borrows a neighbor's speech" {
  expect windows([(0, 5_000, 1), (5_000, 6_000, 9_000), (6_000, 9_000, 1)])
    == [(0, 5_000), (5_000, 6_000), (6_000, 9_000)]
}

test "the first of two speakers keeps the screen, unless the second needs it" {
  expect windows([(0, 5_000, 3_000), (4_000, 8_000, 2_000)]) == [(0, 5_000), (5_000, 8_000)]
  expect windows([(0, 5_000, 3_000), (4_000, 8_000, 4_500)]) == [(0, 4_500), (4_500, 9_000)]
  expect windows([(0, 9_000, 8_000), (3_000, 3_500, 800)]) == [(0, 9_000), (9_000, 9_800)]
}

test "a remark during someone's speech doesn't make the rest of that speech a pause" {
  expect windows([(0, 9_000, 1_000), (3_000, 3_500, 800), (9_200, 10_000, 2_300)])[2]
    == (9_001, 11_000)
}

// The most of these passages that could fit, from trying every window that the README's rules on
// borrowing allow. The screen is free from `free_from`.
fn most_that_fit(passages: [(Int, Int, Int)], free_from: Int, cut: Int) -> Int {
  (start, end, need) = passages.first() else return 0
  var most = 0
  for from in max(free_from, start - 1)..=start {
    for to in end..=end + 2 {
      crosses_cut = from < cut <= start or end <= cut < to
      if crosses_cut or passages.get(1) is some((next, _, _)) and to > next { continue }
      most =
        max(most, (if to - from >= need { 1 } else { 0 }) + most_that_fit(passages[1..], to, cut))
    }
  }

  most
}

type Small = Int where 0 <= it <= 3

test "no other timing makes more passages fit" (steps: [(Small, Small, Small); 5], cut: u8) {
  var passages = List<(Int, Int, Int)>(), now = 0
  for (pause, length, extra) in steps {
    passages.push((now + pause, now + pause + length + 1, length + 1 + extra))
    now += pause + length + 1
  }

  found = windows(passages, [cut % 30], Limits { gap_ms: 0, max_lead_ms: 1, max_linger_ms: 2 })
  var fitting = 0
  for at, (start, end) in found {
    expect start <= passages[at].0 and passages[at].1 <= end
    if end - start >= passages[at].2 { fitting += 1 }
  }

  expect fitting == most_that_fit(passages, 0, cut % 30)
}
