// Each letter of a ballot is an answer to question 1.
fn lead_of(ballots: [Str]) -> Lead<u8>? {
  var poll = Poll<u8>.new()
  for ballot in ballots {
    poll.cast(Set.of(ballot.bytes.map(answer => Vote<u8> { question: 1, answer })))
  }

  try poll.leads().get(1)
}

test "the answer that most voters give wins, even without a majority" {
  expect lead_of(["a"]) == Lead { winner: 'a', votes: 1 }
  expect lead_of(["a", "b", "c", "d", "c"]) == Lead { winner: 'c', votes: 2 }
}

test "a tie for the most has no winner, but a lower tie doesn't matter" {
  expect lead_of(["a", "b"]) == Lead { winner: none, votes: 1 }
  expect lead_of(["ab", "ba", "c"]) == Lead { winner: none, votes: 2 }
  expect lead_of(["ab", "c", "c"]) == Lead { winner: 'c', votes: 2 }
  expect lead_of(["c", "c", "ab"]) == Lead { winner: 'c', votes: 2 }
}

test "a voter counts once for each answer" {
  expect lead_of(["aaa", "b", "b"]) == Lead { winner: 'b', votes: 2 }
}

test "a question that nobody answered has no lead" { expect lead_of(["", ""]) is none }

test "each question is settled on its own" {
  var poll = Poll<u8>.new()
  poll.cast(Set.of([Vote<u8> { question: 1, answer: 7 }, Vote { question: 2, answer: 8 }]))
  poll.cast(Set.of([Vote<u8> { question: 1, answer: 7 }]))
  expect poll.leads()[1] == Lead { winner: 7, votes: 2 }
  expect poll.leads()[2] == Lead { winner: 8, votes: 1 }
}
