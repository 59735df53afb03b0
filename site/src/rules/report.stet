// What's known of one call, once it's closed.
import ./call { Call }
import ./marking { Answer, Verdict }
import ./slips { Slip }

// How things stood as a call opened, since another tab may change the board before it's answered.
// A call is practice if it tempts the slip that the volunteer chose. `due` may have its own slip.
pub data Opening { is_practice: Bool, due: List<Slip> }

pub data Report { call: Call, opening: Opening, is_retest: Bool, answer: Answer?, verdict: Verdict }

pub fn Report.metres_astray(self) -> Size {
  if @verdict is :missed(miss) { miss.metres } else { 0 }
}
