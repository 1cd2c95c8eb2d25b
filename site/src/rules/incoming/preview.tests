import ../fixtures { add_card, ana, bia, caio, davi, eva, flor, six_people }

fn preview(here: Board, file: Board) -> Preview {
  :ready(seen) = of(here, file, Choices {}) else panic("the file was refused")
  seen
}

test "a sign becomes confirmed by the answers of both boards, at this board's number" {
  var here = six_people()
  id = add_card(edit here, ana, [bia, caio])
  var file = copy here
  here.answer(davi, id, :confirms)
  file.set_required(1)
  file.answer(eva, id, :confirms)
  _ = add_card(edit file, davi, [flor])
  confirmed = add_card(edit file, flor, [ana, bia])
  expect preview(here, file).gains
    == [Gain { card: id, regions: [:norte] }, Gain { card: confirmed, regions: [:sul] }]
}

test "only what the file alone has published is listed" {
  var here = six_people()
  id = add_card(edit here, ana, [bia, caio])
  here.add_note(bia, id, "Ready.", false)
  var file = copy here
  for stage in [board.Stage.discussed, :published] { file.move(bia, id, stage) }
  expect preview(here, file).unpublished == [Place { card: id, position: 0 }]
  expect preview(six_people(), file).unpublished.size == 1
  expect preview(file, file).unpublished == [] and preview(file, here).unpublished == []
}
