// The vote on release causes, which ranks the records of a winning version.

part of salvager

// Compares two calls with one number. A readable cause beats none. Of two, the one in more copies
// is better, or in a tie the lower.
fn has_better_cause(causes: Poll<u8>, call: Call, rival: Call) -> Bool {
  :code(code) = call.release_cause else return false
  :code(rival_code) = rival.release_cause else return true

  // Copies nearly always agree, and then there's no need to look up their votes.
  if code == rival_code { return false }

  votes = causes.votes_for(cause_vote(call, code))
  rival_votes = causes.votes_for(cause_vote(rival, rival_code))
  votes > rival_votes or (votes == rival_votes and code < rival_code)
}

// Asks each copy which readable causes it gives each number in the range, in any version.
fn poll_causes(range: Run, reports: [Report]) -> Poll<u8> {
  claim every vote: Vote<u8> {
    if range.has(vote.question) {
      result.votes_for(vote) == copies_giving(reports, vote.question, vote.answer)
    }
  }

  var causes = Poll<u8>.new()
  for report in reports { causes.cast(cause_ballot(range, report.pieces)) }

  causes
}

fn cause_ballot(range: Run, pieces: [Piece]) -> Set<Vote<u8>> {
  claim every vote: Vote<u8> {
    result.has(vote)
      == (range.has(vote.question) and gives_cause(pieces, vote.question, vote.answer))
  }

  var ballot = Set<Vote<u8>>()
  for piece in pieces {
    :call(call) = piece.content else continue
    :code(code) = call.release_cause else continue
    if range.has(call.sequence) { ballot.add(cause_vote(call, code)) }
  }

  ballot
}

fn cause_vote(call: Call, code: u8) -> Vote<u8> { Vote { question: call.sequence, answer: code } }
