// Finds the answer that the most voters give to each of many numbered questions.

import ./ber { Natural }

pub data Vote<Answer> { question: Natural, answer: Answer }

pub type Poll<Answer: Key + Plain> { tally: Map<Vote<Answer>, Int> }

pub fn Poll.new() -> Poll<Answer> { Poll { tally: Map() } }

// Counts one voter, who may give several answers to a question. None of them can count twice.
pub fn Poll.cast(edit self, ballot: Set<Vote<Answer>>) {
  for vote in ballot { @tally.increment(vote) }
}

// The answer with the most votes, or none if several tie for the most.
pub data Lead<Answer> { winner: Answer?, votes: Int }

// Returns the lead on each question that anyone answered.
pub fn Poll.leads(self) -> Map<Natural, Lead<Answer>> {
  var leads = Map<Natural, Lead<Answer>>()
  for vote, votes in @tally {
    if leads.get(vote.question) is some(lead) and lead.votes >= votes {
      if lead.votes == votes { leads[vote.question] = Lead { winner: none, votes } }
    } else {
      leads[vote.question] = Lead { winner: vote.answer, votes }
    }
  }

  leads
}
