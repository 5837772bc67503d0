// Finds the answer that the most voters give to each of many numbered questions.

import ./ber { Natural }

pub data Vote<Answer> { question: Natural, answer: Answer }

pub type Poll<Answer: Key + Plain> { tally: Map<Vote<Answer>, Int> }
  claim every _, votes in @tally { votes > 0 }

pub fn Poll.votes_for(self, vote: Vote<Answer>) -> Int { @tally.get(vote) else 0 }

// Whether this answer has more votes than any other to its question.
pub spec fn Poll.is_won_by(self, vote: Vote<Answer>) -> Bool {
  @votes_for(vote) > 0 and every other: Vote<Answer> {
    if other.question == vote.question and other != vote { @votes_for(other) < @votes_for(vote) }
  }
}

spec fn Poll.has_tie(self, question: Int, votes: Int) -> Bool {
  any a, a_votes in @tally {
    any b, b_votes in @tally {
      a != b
        and a.question == question
        and b.question == question
        and a_votes == votes
        and b_votes == votes
    }
  }
}

pub fn Poll.new() -> Poll<Answer> { Poll { tally: Map() } }

// Counts one voter, who may give several answers to a question. None of them can count twice.
pub fn Poll.cast(edit self, ballot: Set<Vote<Answer>>) {
  claim every vote: Vote<Answer> {
    @votes_for(vote) == min((old self).votes_for(vote) + Int(ballot.has(vote)), Int.max_value())
  }

  for vote in ballot { @tally.increment(vote) }
}

// The answer with the most votes, or none if several tie for the most.
pub data Lead<Answer> { winner: Answer?, votes: Int }

// Returns the lead on each question that anyone answered.
pub fn Poll.leads(self) -> Map<Natural, Lead<Answer>> {
  claim every question, _ in result {
    any vote: Vote<Answer> { vote.question == question and @votes_for(vote) > 0 }
  }

  claim every vote: Vote<Answer> {
    if @votes_for(vote) > 0 { result.has(vote.question) }
  }

  claim every vote: Vote<Answer> {
    @is_won_by(vote) == (result.get(vote.question) is some(lead) and lead.winner == vote.answer)
  }

  var leads = Map<Natural, Lead<Answer>>()
  for vote, votes in @tally {
    // No answer so far has more votes than its question's lead, and only the winner has as many.
    invariant every seen, count in @tally {
      _rest.has(seen)
        or leads.get(seen.question) is some(lead)
          and count <= lead.votes
          and (count < lead.votes or lead.winner is none or lead.winner == seen.answer)
    }

    // The winner has those votes, or else two answers do.
    invariant every question, lead in leads {
      match lead.winner {
        some(answer) => not _rest.has(Vote { question, answer })
          and @tally.get(Vote { question, answer }) == lead.votes
        none => @has_tie(question, lead.votes)
      }
    }

    if leads.get(vote.question) is some(lead) and lead.votes >= votes {
      if lead.votes == votes { leads[vote.question] = Lead { winner: none, votes } }
    } else {
      leads[vote.question] = Lead { winner: vote.answer, votes }
    }
  }

  prove every vote, votes in @tally { @votes_for(vote) == votes }

  leads
}
