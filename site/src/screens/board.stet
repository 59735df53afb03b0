// The slips that are going to be brought back.
import widgets/dialog
import ../drill
import ../rules/recall { Board, Recall }
import ../rules/report { Report }
import ../rules/slips { Slip }
import ../wording

pub view ComingBack(board: Board, can_forget: Bool) {
  <section class="board" aria-label="Coming back">
    <h3>"Coming back"</h3>
    if board.recalls.size == 0 {
      <p class="hint">
        "Nothing. The further a slip sends the team astray, the sooner and the more often it returns."
      </p>
    }
    <ul>
      for (slip, recall) in board.furthest_first() key slip { <Entry slip={slip} recall={recall}/> }
    </ul>
    if can_forget and board.recalls.size > 0 {
      <button class="link" on.click={ask_to_forget()}>"Forget these slips"</button>
    }
  </section>
}

action ask_to_forget() {
  skip if running

  is_sure = await dialog.confirm(
    "Forget these slips?",
    detail: "They won't be brought back unless they're made again.",
    accept: "Forget them",
    is_destructive: true,
  )

  if is_sure { drill.forget_slips() }
}

view Entry(slip: Slip, recall: Recall) {
  // The bar is logarithmic, and gains a fifth of its length for each tenfold step up to 100 km.
  live reach = (F64(recall.metres).log10() * 20.0).clamp(4.0, 100.0)

  <li>
    <b>{slip.title}</b>
    <span class="astray">{wording.distance(recall.metres)}</span>
    <small>"{recall.owed.with_noun("retest", "retests")} to pass"</small>
    if slip == :misjudged_tenths {
      <small class="only">"Comes back only on paper, at six figures."</small>
    }
    <i style.width="{@reach.round()}%"></i>
  </li>
}

// Says what an answer did for the slip that its call was bringing back.
pub view RecallNote(report: Report, board: Board, has_cleared: Bool) {
  live slip = report.call.trap

  if report.is_retest {
    <p class="recall-note">
      "That was a retest for "
      <b>{@slip.title.lower_ascii()}</b>
      ". "
      match (board.recalls.get(@slip), report.verdict) {
        (none, _) if has_cleared => "You've cleared it."
        (none, _) => "It's no longer coming back."
        (some(recall), :found) => "{recall.owed} more to pass."
        else => "It'll be back again."
      }
      if drill.run?.practised is not none and not report.opening.is_practice {
        " It couldn't wait for the end of your practice."
      }
    </p>
  }
}
