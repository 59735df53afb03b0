import ./rules/grid { Point, reference }
import ./rules/marking { mark }
import ./rules/question { Question }

// What's said about this answer to a casualty at 004 027, who is well to the east of that square.
fn said(task: Task, answer: Str) -> Text {
  question = Question { task, precision: :six, casualty: Point { east: 480, north: 2720 } }
  made = reference(answer)
  :missed(miss) = mark(question, if task == :plot { :pin(made.middle()) } else { :figures(made) })
    else panic("the answer should be a miss")
  miss.legs.map(leg => what_happened(leg, task)).join(" ")
}

expect said(:plot, "003 027") == "You took the point for the square's south-east corner."
expect said(:plot, "004 026") == "You took the point for the square's north-west corner."
expect said(:plot, "003 026") == "You took the point for the square's north-east corner."
expect said(:read, "004 028") == "You named the square by its north-west corner."
expect said(:read, "005 027") == "You rounded the easting up to the nearer line."
expect said(:plot, "004 028") == "You ran on to the next line for the northing."
expect said(:read, "4 27") == "You left a zero out of both halves."

expect said(:plot, "040 027")
  == "That's where the figures lead with a zero missing from the easting."

expect said(:read, "027 005")
  == "You rounded the easting up to the nearer line. You gave the distance north first."

expect miscount(reference("004 027"), reference("004 024"))
  == "The easting is right, and the northing is 3 too low."

expect miscount(reference("004 027"), reference("014 027"))
  == "The easting is 10 too high, and the northing is right."
