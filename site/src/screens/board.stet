// The slips that are going to be brought back.
import ../rules/callout { Report }
import ../rules/recall { Board, Recall }
import ../rules/slips { Slip }
import ../wording

pub view ComingBack(board: Board) {
  <section class="board" aria-label="Coming back">
    <h3>"Coming back"</h3>
    if board.recalls.size == 0 {
      <p class="hint">
        "Nothing. The further a slip sends the team astray, the sooner and the more often it returns."
      </p>
    }
    <ul>
      for (slip, recall) in board.furthest_first() key slip { <Entry slip={slip} recall={recall}/> }
    </ul>
  </section>
}

view Entry(slip: Slip, recall: Recall) {
  // The bar is logarithmic, and gains a fifth of its length for each tenfold step up to 100 km.
  live reach = (F64(recall.metres).log10() * 20.0).clamp(4.0, 100.0)

  <li>
    <b>{slip.title}</b>
    <span class="astray">{wording.distance(recall.metres)}</span>
    <small>"{recall.owed.with_noun("right answer", "right answers")} to clear"</small>
    <i style.width="{@reach.round()}%"></i>
  </li>
}

// Says what an answer did for the slip that its call was bringing back.
pub view RecallNote(report: Report, board: Board) {
  live slip = report.call.trap

  if report.is_recall {
    <p class="recall-note">
      <b>{@slip.title}</b>
      " came back in that call. "
      match (board.recalls.get(@slip), report.verdict) {
        (none, _) => "You've cleared it."
        (some(recall), :found) => "{recall.owed} more to clear it."
        else => "It'll be back again."
      }
    </p>
  }
}
