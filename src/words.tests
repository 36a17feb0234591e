test parse_duration {
  "0d"                    => 0s
  "90s"                   => 90s
  "1w2d3h4m"              => 13_144m
  "5"                     => none
  "h"                     => none
  "-1h"                   => none
  "1.5h"                  => none
  "1é"                    => none
  "99999999w"             => none
  "99999999999999999999s" => none
}

test "punctuation stands alone, and a comment is left out" {
  var words = Words.new("  nap:sleep 5m,\t12 7%  # é")
  expect words.name() == "nap" and words.skip(":") and not words.skip("work")
  words.keyword("sleep")
  expect words.duration() == 5m and words.skip(",")
  expect words.number() == 12 and words.percent() == 7 and words.is_empty()
}

test "a mistake says what was wanted, and what was there" {
  var words = Words.new("101%")
  expect words.percent() fails Mistake {
    message: "expected a chance from 0% to 100%, but found `101%`",
  }

  words = Words.new("")
  expect words.name() fails Mistake { message: "expected a name, but found the end of the line" }
  words = Words.new("4294967296")
  expect words.number() fails Mistake { .. }
}
