// The vote on trailers, which chooses the one that the billed totals are compared with.

part of salvager

// Asks each copy how many seconds its trailer gives for as many calls as the range has. A partial
// resend's trailer counts fewer, so it answers another question.
fn choose_trailer(range: Run, reports: [Report]) -> Totals? {
  spec size = range.last - range.first + 1
  claim if result is some(stated) {
    is_chosen(reports, size, stated)
  } else {
    every stated: Totals { not is_chosen(reports, size, stated) }
  }

  // No trailer can count the widest range.
  calls = try (range.last - range.first).checked_add(1)

  var trailers = Poll<Natural>.new()
  for i, report in reports {
    invariant every stated: Totals {
      trailers.votes_for(vote_on(stated)) == copies_stating(reports[..i], stated)
    }

    trailers.cast(trailers_in(report.pieces))
  }

  prove every vote: Vote<Natural> {
    trailers.votes_for(vote)
      == copies_stating(reports, Totals { calls: vote.question, seconds: vote.answer })
  }

  leads = trailers.leads()
  Totals { calls, seconds: try (try leads.get(calls)).winner }
}

fn vote_on(stated: Totals) -> Vote<Natural> {
  Vote { question: stated.calls, answer: stated.seconds }
}

fn trailers_in(pieces: [Piece]) -> Set<Vote<Natural>> {
  claim every stated: Totals { result.has(vote_on(stated)) == has_trailer(pieces, stated) }

  var ballot = Set<Vote<Natural>>()
  for piece in pieces {
    if piece.content is :trailer(stated) { ballot.add(vote_on(stated)) }
  }

  ballot
}
