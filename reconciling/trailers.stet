// The vote on trailers, which chooses the one that the billed totals are compared with.

part of salvager

// Of the trailers that count as many calls as the range has, returns the one in the most copies. A
// partial resend's trailer counts fewer, so it answers another question.
fn choose_trailer(range: Run, reports: [Report]) -> Totals? {
  spec size = range.last - range.first + 1
  claim if result is some(stated) {
    is_chosen(reports, size, stated)
  } else {
    every stated: Totals { not is_chosen(reports, size, stated) }
  }

  // No trailer can count the widest range.
  calls = try (range.last - range.first).checked_add(1)

  trailers = poll_trailers(reports)
  prove every vote: Vote<Natural> {
    trailers.votes_for(vote)
      == copies_stating(reports, Totals { calls: vote.question, seconds: vote.answer })
  }

  leads = trailers.leads()
  Totals { calls, seconds: try (try leads.get(calls)).winner }
}

// Asks each copy how many seconds its trailer gives for the number of calls that it counts.
fn poll_trailers(reports: [Report]) -> Poll<Natural> {
  claim every stated: Totals {
    result.votes_for(trailer_vote(stated)) == copies_stating(reports, stated)
  }

  var trailers = Poll<Natural>.new()
  for report in reports { trailers.cast(trailer_ballot(report.pieces)) }

  trailers
}

fn trailer_ballot(pieces: [Piece]) -> Set<Vote<Natural>> {
  claim every stated: Totals {
    result.has(trailer_vote(stated)) == has_trailer(pieces, stated)
  }

  var ballot = Set<Vote<Natural>>()
  for piece in pieces {
    :trailer(stated) = piece.content else continue
    ballot.add(trailer_vote(stated))
  }

  ballot
}

fn trailer_vote(stated: Totals) -> Vote<Natural> {
  Vote { question: stated.calls, answer: stated.seconds }
}
