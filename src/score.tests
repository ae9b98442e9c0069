import ./standing { Penalty }

const start = Moment.from_seconds(1_800_000_000)

// Past pages depend on these exact numbers.
test "a score fades with age" {
  standing = Standing { votes: 3, aged_from: start }
  for (age, expected) in [
    (0s, 30_000),
    (59s, 30_000),
    (1m, 29_958),
    (10h, 14_946),
    (24h, 7500),
    (24h * 99, 3),
    (24h * 99 + 1m, 0),
    (24h * 365 * 10_000, 0),
  ] {
    expect of(standing, start + age) == expected
  }
}

test "a link with no votes scores nothing" {
  expect of(Standing { votes: 0, aged_from: start }, start) == 0
}

test "a penalty takes its share off, rounding the score down" {
  penalty = Penalty { percent: 33, reason: "Off topic", by: "ann" }
  expect of(Standing { votes: 3, aged_from: start, penalty }, start + 1m) == 20_071
}
