// The button by which a proposer takes their own card off the board.
import icons { Icon }
import widgets/dialog
import ../changes
import ../opened_card
import ../rules/card { CardId }

pub view WithdrawButton(id: CardId) {
  <button on.click={withdraw(id)}><Icon name={icons.trash_2}/>"Withdraw"</button>
}

action withdraw(id: CardId) {
  skip if running

  if await dialog.confirm(
    "Withdraw this card?",
    detail: "Its discussion goes with it.",
    accept: "Withdraw it",
    is_destructive: true,
  ) {
    if changes.make_as_me((board, me) => board.withdraw(me, id)) { opened_card.close() }
  }
}
