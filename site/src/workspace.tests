import ./rules/fixtures { add_card, ana, bia, caio, davi, mother, six_people }
import ./rules/overview

test "whichever number in a file is made extreme, the file is refused or its board still works" {
  var start = six_people()
  id = add_card(edit start, ana, [bia])
  start.merge(id, add_card(edit start, davi, []))
  start.add_note(caio, id, "Seen in Belém.", true)
  saved = json.encode(Workspace { board: start, order: [id] })
  expect read_workspace(saved)?.board == start
  extreme = each(Int.min_value(), -1, 0, Int.max_value() - 1, Int.max_value())
  for at in 0..saved.size {
    // Each number in this file has one digit.
    if not saved[at].is_digit() { continue }
    edited = concat([saved.bytes[..at], "{extreme}", saved.bytes[at + 1..]]).utf8_lossy()
    var loaded = (read_workspace(edited) else continue).board
    newcomer = loaded.add_person("Gabi", :sul)
    _ = loaded.separate(id, 1)
    _ = loaded.propose(newcomer, mother)
    expect overview.summaries(loaded, []).size == 3
  }
}
