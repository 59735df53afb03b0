// Saved boards, for the tests of every module. The JSON is spelt out here, and not by the code that
// reads it, so that these go on being what a browser has already saved.
import ./question { Task }
import ./slips { Slip }

// Nothing limits the numbers, so a save can be a damaged one. The first saves had no `passed_over`.
pub data Saved {
  slip: Slip,
  task: Task,
  metres: Int,
  owed: Int,
  wait: Int,
  passed_over: Int? = none,
}

// A slip that has one retest to pass, and is due.
pub fn due(slip: Slip, task: Task) -> Saved { Saved { slip, task, metres: 50, owed: 1, wait: 0 } }

pub fn board_json(slips: [Saved]) -> Text {
  "\{\"recalls\":[{slips.map(saved => saved.json()).join(",")}]}"
}

fn Saved.json(self) -> Text {
  count = if @passed_over is some(times) { ",\"passed_over\":{times}" } else { "" }
  fields = "\"task\":\"{@task.name}\",\"metres\":{@metres},\"owed\":{@owed},\"wait\":{@wait}{count}"
  "[\"{@slip.name}\",\{{fields}}]"
}

expect board_json([due(:rounded_up, :plot)])
  == `{"recalls":[["rounded_up",{"task":"plot","metres":50,"owed":1,"wait":0}]]}`
