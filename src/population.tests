import ./samples { Beach, model_returns, model_seasons, random_survey, seen, shuffled }

fn nesting_on(nights: [Str]) -> List<History> {
  history.assemble(List.filled_by(nights.size, at => seen(at, "A1", nights[at])))
}

expect count_females([], none, 1) == []

expect summarize_returns([], none)
  == ReturnSummary { returns: 0, mean_years: none, intervals: [], flagged_left_out: 0 }

// These are 182, 183, 547 and 548 days apart.
expect return_intervals(nesting_on(["2001-01-01", "2001-07-02"]), none) == []
expect return_intervals(nesting_on(["2001-01-01", "2001-07-03"]), none) == [1]
expect return_intervals(nesting_on(["2001-01-01", "2002-07-02"]), none) == [1]
expect return_intervals(nesting_on(["2001-01-01", "2002-07-03"]), none) == [2]

test "a season that spans New Year is one visit, and one season if it begins in July" {
  turtles = nesting_on(["2000-12-20", "2001-01-05", "2003-11-30"])
  expect return_intervals(turtles, none) == [3]
  expect count_females(turtles, none, 7).map(count => count.season) == [2000, 2003]
  expect count_females(turtles, none, 1).map(count => count.season) == [2000, 2001, 2003]
}

test "a season runs from the first night of its month to the last night of the month before" {
  turtles = nesting_on(["2001-06-30", "2001-07-01", "2002-06-30"])
  expect count_females(turtles, none, 7)
    == [SeasonCount { season: 2000, females: 1 }, SeasonCount { season: 2001, females: 1 }]
}

test "returns are summed up without the flagged history" {
  turtles = history.assemble([
    seen(0, "A1", "2000-07-01"),
    seen(1, "A1", "2002-09-01"),
    seen(2, "A1", "2005-06-01", :gandoca),
    seen(3, "B1", "2000-07-01"),
    seen(4, "B1", "2002-07-01"),
    seen(5, "C1", "2000-07-01"),
    seen(6, "C1", "2009-07-01", :ostional),
  ])

  expect summarize_returns(turtles, none) == ReturnSummary {
    returns: 3,
    mean_years: 2.33,
    intervals: [IntervalCount { years: 2, returns: 2 }, IntervalCount { years: 3, returns: 1 }],
    flagged_left_out: 1,
  }

  at_gandoca = summarize_returns(turtles, Int(Beach.gandoca))
  expect at_gandoca.returns == 1 and at_gandoca.mean_years == 3 and at_gandoca.flagged_left_out == 0
}

test "a female who comes back to two beaches in one night has returned to each, but only once" {
  survey = [
    seen(0, "A1", "2000-07-01"),
    seen(1, "A1", "2003-07-01"),
    seen(2, "A1", "2003-07-01", :jalova),
    seen(3, "A1 A2", "2003-07-01", :jalova),
    seen(4, "A1", "2003-07-02", :pacuare),
  ]

  turtles = history.assemble(shuffled(survey, each(0..8)))
  expect return_intervals(turtles, each(none, Int(Beach.tortuguero), Int(Beach.jalova))) == [3]
  expect return_intervals(turtles, Int(Beach.pacuare)) == []
}

test "in any order of reports, the statistics match a plain count" (seed: Int, order: Int) {
  survey = random_survey(seed)
  beach_id: Int? = each(none, 0, 2, 4)
  turtles = history.assemble(shuffled(survey, order))
  expect count_females(turtles, beach_id, 1) == model_seasons(survey, beach_id, 1)
  expect count_females(turtles, beach_id, 7) == model_seasons(survey, beach_id, 7)
  expect summarize_returns(turtles, beach_id) == model_returns(survey, beach_id)
}

test "a mean that's half way between two hundredths goes to the even one" {
  nights =
    ["2000", "2001", "2002", "2003", "2004", "2005", "2006", "2007"].map(year => "{year}-07-01")
  for (last, mean) in [("2009-07-01", MeanYears(1.12)), ("2011-07-01", MeanYears(1.38))] {
    turtles = nesting_on(nights.map(night => night[..]) + [last])
    expect summarize_returns(turtles, none).mean_years == mean
  }
}
