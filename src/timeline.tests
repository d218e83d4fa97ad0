test "a spell goes on until its use or its patient changes" {
  var timeline = Timeline.new()
  timeline.extend(5, :being_cleaned, none)
  timeline.extend(9, :being_cleaned, none)
  timeline.extend(12, :being_cleaned, 3)
  timeline.extend(20, :awaiting_porter, 3)
  expect timeline.spells == [
    Spell { from: 0, until: 9, use: :being_cleaned, patient: none },
    Spell { from: 9, until: 12, use: :being_cleaned, patient: 3 },
    Spell { from: 12, until: 20, use: :awaiting_porter, patient: 3 },
  ]
}
