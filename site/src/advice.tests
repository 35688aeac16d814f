import ./officials { Official }
import ./sketches { Sketch, ending }
import ./transcript

fn advice_after(official: Official, said: Str) -> Advice {
  advise(transcript.replay(official.first_encounter(), said))
}

expect advice_after(:innkeeper, "") == :end_on(ending("need", :eed))
expect advice_after(:innkeeper, "need.eed-head.ed") == :take_back(1)
expect advice_after(:innkeeper, "need.eed-head.ed-plead.eed") == :take_back(2)
expect advice_after(:innkeeper, "bread.ed-said.ed-head.ed") == :take_back(3)
expect advice_after(:gatekeeper, "tea.ee-quay.ee-knee.ee-coat.oat") == :take_back(1)

test "the hints win every first encounter" {
  expect hints_win_a_prize(each(Official.all).first_encounter())
}

test "the hints win a made-up encounter" (sketch: Sketch) {
  if Encounter.on(sketch.board(), 6) is some(encounter) { expect hints_win_a_prize(encounter) }
}
