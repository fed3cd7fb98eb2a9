import ./test_helpers/samples { example_survey, neighbors }

test "the trial well gets the pipes that it needs" {
  // Halfway from the school to the market, the dry season level is 14.75 m down.
  outlook = example_survey().outlook(Trial { position: 7000 })
  expect outlook?.pipes_needed == 6
  expect outlook?.pump == Pump { pipes: 6, intake: 1800, verdict: :safe }
}

test "too few pipes are flagged" {
  outlook = example_survey().outlook(Trial { position: 7000, pipes: 4 })
  expect outlook?.pipes_needed == 6
  expect outlook?.pump == Pump { pipes: 4, intake: 1200, verdict: :above_water }
}

test "with no dry season level, no number of pipes is called enough" {
  survey = Survey { section: neighbors("sand 9", "sand 9") }
  expect survey.outlook(Trial { position: 50 })
    is some(Outlook { pipes_needed: none, pump: none, .. })
  expect survey.outlook(Trial { position: 50, pipes: 2 })?.pump?.verdict == :level_unknown
}

test "the school's pump is flagged" { expect example_survey().flagged_wells() == [0] }
