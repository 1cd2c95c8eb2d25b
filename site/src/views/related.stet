// Says how a card is related to others: as flags on the board, and as a list in its sheet.
import icons { Icon }
import ../rules/card { CardId }
import ../rules/likeness { Likeness }
import ../rules/overview { Summary }
import ../state
import ./sketch { Sketch }
import ./wording

table label(likeness: Likeness) -> Str {
  :duplicate     => "Likely duplicate"
  :close_variant => "Close variant"
  :other_variant => "Other variant"
  :look_alike    => "Look-alike"
  :unrelated     => "Unrelated"
}

pub view LikenessBadge(likeness: Likeness) {
  match likeness {
    :duplicate => <span class="badge danger"><Icon name={icons.files}/>{label(likeness)}</span>
    :look_alike => <span class="badge"><Icon name={icons.eye}/>{label(likeness)}</span>
    else => <span class="badge primary"><Icon name={icons.git_fork}/>{label(likeness)}</span>
  }
}

pub view Flags(summary: Summary) {
  live relatives = state.relatives_of(summary.id)

  <div class="flags">
    for likeness in Likeness.all if @relatives.any(it => it.likeness == likeness) {
      <LikenessBadge likeness={likeness}/>
    }
    if summary.card.open_questions() > 0 {
      <span class="badge warning">{summary.card.open_questions().with_noun("open question")}</span>
    }
    if summary.is_on_hold() { <span class="badge warning">"On hold"</span> }
  </div>
}

// A card in one line, which opens it.
pub view RelativeRow(summary: Summary, likeness: Likeness, on.open: CardId) {
  <li class="relative">
    <div class="thumb"><Sketch description={summary.description}/></div>
    <div class="about">
      <button type="button" class="link" on.click={on.open(summary.id)}>{summary.title()}</button>
      <LikenessBadge likeness={likeness}/>
      <small>{wording.form(summary.description)}</small>
    </div>
  </li>
}
