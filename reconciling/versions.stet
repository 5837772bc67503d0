// The vote on versions. Of each number's, the one that's in the most copies wins.

part of salvager

// What calls with one number have to share to be the same.
data Version { calling: PhoneNumber, called: PhoneNumber, start_time: LocalTime, seconds: Seconds }

fn version_of(call: Call) -> Version {
  Call { calling, called, start_time, seconds, .. } = call
  Version { calling, called, start_time, seconds }
}

fn vote_for(call: Call) -> Vote<Version> {
  Vote { question: call.sequence, answer: version_of(call) }
}

// Asks each copy which versions it has of each number in the range.
fn leading_versions(range: Run, reports: [Report]) -> Map<Natural, Lead<Version>> {
  claim every number: Natural {
    result.has(number) == (range.has(number) and is_given(reports, number))
  }

  claim every call: Call {
    if result.get(call.sequence) is some(lead) {
      wins(reports, call) == (lead.winner == version_of(call))
    }
  }

  claim every number, lead in result { (lead.winner is not none) == has_winner(reports, number) }

  var versions = Poll<Version>.new()
  for i, report in reports {
    invariant every call: Call {
      versions.votes_for(vote_for(call))
        == if range.has(call.sequence) { copies_with(reports[..i], call) } else { 0 }
    }

    versions.cast(versions_in(range, report.pieces))
  }

  prove every vote: Vote<Version> { vote_for(call_for(vote)) == vote }
  prove every vote: Vote<Version> {
    versions.votes_for(vote)
      == if range.has(vote.question) { copies_with(reports, call_for(vote)) } else { 0 }
  }

  prove every call: Call {
    if range.has(call.sequence) { wins(reports, call) == versions.is_won_by(vote_for(call)) }
  }

  leads = versions.leads()
  prove every question, lead in leads {
    if lead.winner is some(answer) { wins(reports, call_for(Vote { question, answer })) }
  }

  leads
}

fn versions_in(range: Run, pieces: [Piece]) -> Set<Vote<Version>> {
  claim every call: Call {
    result.has(vote_for(call)) == (range.has(call.sequence) and has_version(pieces, call))
  }

  var ballot = Set<Vote<Version>>()
  for piece in pieces {
    if piece.content is :call(call) and range.has(call.sequence) { ballot.add(vote_for(call)) }
  }

  ballot
}
