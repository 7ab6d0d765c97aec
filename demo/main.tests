import odds

test "the report for two six-sided dice" {
  expect report("2d6", 7) == """
    2d6 rolls from 2 to 12.
    It beats 7 about 41.6667% of the time. Exactly, that's
    15
    out of
    36
    """
}

test "a pool that's too large for the demo is refused" {
  expect report("200000d7", 0) fails odds.TooLarge.counts(_)
}
