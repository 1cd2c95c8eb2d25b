// A card is one sign. It begins as one proposal, and holds several once duplicates are merged.
import json { Json }
import ./description { Description }
import ./people { PersonId }

// A card has the id of its first proposal.
pub type CardId = distinct Int

pub type Answer = confirms | differs

pub data Proposal {
  key id: CardId,
  proposer: PersonId,
  description: Description,
  confirmed_by: List<PersonId> = [],
  differs_for: List<PersonId> = [],
}

pub Proposal is Json

pub type Proposals = List<Proposal> where it.size >= 1

pub data Card { proposals: Proposals }
pub Card is Json

pub fn Card.id(self) -> CardId { @proposals[0].id }

// This is the wording that the card shows.
pub fn Card.description(self) -> read Description { @proposals[0].description }

pub fn Card.was_proposed_by(self, person: PersonId) -> Bool {
  @proposals.any(proposal => proposal.proposer == person)
}

pub fn Card.was_confirmed_by(self, person: PersonId) -> Bool {
  @proposals.any(proposal => proposal.confirmed_by.has(person))
}

pub fn Card.differs_for(self, person: PersonId) -> Bool {
  @proposals.any(proposal => proposal.differs_for.has(person))
}

pub fn Card.answer_of(self, person: PersonId) -> Answer? {
  if @was_confirmed_by(person) { return :confirms }
  if @differs_for(person) { return :differs }
  none
}
