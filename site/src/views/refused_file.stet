// Puts a file's refusal into words, with what to do about it.
import ../rules/board { Board }
import ../rules/incoming/file_refusal { FileRefusal, Obstacle }
import ./preview_lines
import ./wording

pub view RefusedFile(refused: FileRefusal, here: Board, file: Board) {
  <p class="alert danger" role="alert">"{refused.refusal().message} Nothing was changed."</p>
  <ul class="clashes">
    for at, line in reasons(refused, here, file) key at { <li>{line}</li> }
  </ul>
  <p>{advice(refused)}</p>
}

fn reasons(refused: FileRefusal, here: Board, file: Board) -> List<Text> {
  match refused {
    :other_region(clashes) => clashes.map(it => {
      "{it.ours.name} is from {it.ours.region.label} here, and from {it.theirs.region.label} in the file."
    })
    :joined_in_file(pairs) => pairs.map(((going, staying)) => {
      "{here.community.name_of(going)} and {here.community.name_of(staying)} are one person in the file."
    })
    :unjoinable_file(obstacles) => obstacles.map(it => blocked(it, here, file))
  }
}

fn blocked(obstacle: Obstacle, here: Board, file: Board) -> Text {
  (going, heir) = (file.community.name_of(obstacle.going), here.community.name_of(obstacle.heir))
  cards = wording.listed(obstacle.cards.map(id => preview_lines.title(file, id)))
  "{going} can't be taken as {heir}, because of {cards}. {obstacle.refusal.message}"
}

table advice(refused: FileRefusal) -> Str {
  :other_region(_)    => "If they're different people, rename one of them in People, and try again."
  :joined_in_file(_)  => "Join them here first, with “Same person as…” in People. If they're different people, rename one of them. Then try again."
  :unjoinable_file(_) => "In the copy that the file came from, take back the answers that are in the way, or rename that entry if it's someone else. Then try again with a new download."
}
