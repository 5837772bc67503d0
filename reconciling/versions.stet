// The vote on versions. Of those that a number has, the one in the most copies wins.

part of salvager

// What calls with one number have to share to be the same.
data Version { calling: PhoneNumber, called: PhoneNumber, start_time: LocalTime, seconds: Seconds }

fn version_of(call: Call) -> Version {
  Call { calling, called, start_time, seconds, .. } = call
  Version { calling, called, start_time, seconds }
}

// The lead on each number in the range that any copy gives. Versions that tie leave it no winner.
type Leads = Map<Natural, Lead<Version>>

inline fn is_winning(leads: Leads, call: Call) -> Bool {
  leads.get(call.sequence) is some(lead) and lead.winner == version_of(call)
}

fn leading_versions(range: Run, reports: [Report]) -> Leads {
  claim are_leads(range, reports, result)

  versions = poll_versions(range, reports)
  prove every vote: Vote<Version> { version_vote(call_for(vote)) == vote }
  prove every vote: Vote<Version> {
    versions.votes_for(vote)
      == if range.has(vote.question) { copies_with(reports, call_for(vote)) } else { 0 }
  }

  prove every call: Call {
    if range.has(call.sequence) {
      wins(reports, call) == versions.is_won_by(version_vote(call))
    }
  }

  leads = versions.leads()
  prove every question, lead in leads {
    if lead.winner is some(answer) { wins(reports, call_for(Vote { question, answer })) }
  }

  leads
}

// Asks each copy which versions it has of each number in the range.
fn poll_versions(range: Run, reports: [Report]) -> Poll<Version> {
  claim every call: Call {
    result.votes_for(version_vote(call))
      == if range.has(call.sequence) { copies_with(reports, call) } else { 0 }
  }

  var versions = Poll<Version>.new()
  for report in reports { versions.cast(version_ballot(range, report.pieces)) }

  versions
}

fn version_ballot(range: Run, pieces: [Piece]) -> Set<Vote<Version>> {
  claim every call: Call {
    result.has(version_vote(call)) == (range.has(call.sequence) and has_version(pieces, call))
  }

  var ballot = Set<Vote<Version>>()
  for piece in pieces {
    :call(call) = piece.content else continue
    if range.has(call.sequence) { ballot.add(version_vote(call)) }
  }

  ballot
}

fn version_vote(call: Call) -> Vote<Version> {
  Vote { question: call.sequence, answer: version_of(call) }
}
