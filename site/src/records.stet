// The best score on each glacier, which this browser remembers.
import json { Json }
import storage

data Best { glacier: Int, score: Int }
Best is Json

data Records { bests: List<Best> = [] }
Records is Json

live saved = storage.slot("records", Records {})

pub fn best_on(glacier: Int) -> Int? {
  @saved.value.bests.first_where(best => best.glacier == glacier)?.score
}

pub fn remember(glacier: Int, score: Int) { @saved.change(records => records.add(glacier, score)) }

fn Records.add(edit self, glacier: Int, score: Int) {
  if @bests.any(best => best.glacier == glacier and best.score >= score) { return }
  @bests.retain(best => best.glacier != glacier)
  @bests.push(Best { glacier, score })
}

test "only a better score replaces a glacier's best" {
  var records = Records {}
  for (glacier, score) in [(1, 40), (2, 20), (1, 80), (1, 60)] { records.add(glacier, score) }
  expect records.bests == [Best { glacier: 2, score: 20 }, Best { glacier: 1, score: 80 }]
}
