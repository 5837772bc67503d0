import ./helpers { call, call_bytes, call_with_cause, header_bytes, hex, trailer_bytes }

const largest = Int.max_value()

// Another version of the same call.
fn longer(sequence: Int) -> List<u8> { call_bytes(sequence, 90) }

fn changed(bytes: [u8], from: Str, to: Str) -> List<u8> {
  expect bytes.contains(hex(from))
  bytes.replace(hex(from), hex(to))
}

// A batch of three calls, in which the second has an invalid duration.
fn damaged_batch() -> List<u8> {
  concat([
    header_bytes(),
    call(1),
    changed(call(2), "10 0C", "10 0D"),
    call(3),
    trailer_bytes(3, 180),
  ])
}

// Copies count from 1 here, as they do in the sample loader's output.
fn numbers(reconciled: Reconciliation) -> Text {
  lines = reconciled.outcomes.map(outcome => match outcome {
    :billed(bill) => "bill {bill.call.sequence} from {bill.copy_index + 1} at {bill.start}"
    :disputed(number) => "disputed {number}"
    :missing(run) => "missing {run.first} to {run.last}"
  })

  lines.join(", ")
}

// A semicolon comes between copies.
fn fates(reconciled: Reconciliation) -> Text {
  by_copy = reconciled.fates.map(row => row.filter_map(each => each?.name).join(" "))
  by_copy.join("; ")
}

fn requests(reconciled: Reconciliation) -> Text {
  reconciled.requests.map(run => "{run.first} to {run.last}").join(", ")
}

fn billed_causes(reconciled: Reconciliation) -> List<records.ReleaseCause> {
  reconciled.outcomes.filter_map(outcome => {
    :billed(bill) = outcome else return none
    bill.call.release_cause
  })
}

fn totals(reconciled: Reconciliation) -> Text {
  verdict: Text = match reconciled.comparison {
    :no_trailer => "no trailer"
    :agrees => "agrees"
    :differs(gap) => "differs by {gap.calls} calls, {gap.seconds} s"
  }

  "{reconciled.billed.calls} calls, {reconciled.billed.seconds} s: {verdict}"
}

test "a damaged call is missing" {
  reconciled = reconcile(1, 3, [damaged_batch()])
  expect reconciled.reports == [salvage(damaged_batch())]
  expect reconciled.fates == [[none, :billed, none, :billed, none]]
  expect numbers(reconciled) == "bill 1 from 1 at 9, missing 2 to 2, bill 3 from 1 at 83"
  expect totals(reconciled) == "2 calls, 120 s: differs by 1 calls, 60 s"
}

test "a partial resend supplies a missing call" {
  resend = concat([header_bytes(), call(2), trailer_bytes(1, 60)])
  reconciled = reconcile(1, 3, [damaged_batch(), resend])
  expect fates(reconciled) == "billed billed; billed"
  expect numbers(reconciled) == "bill 1 from 1 at 9, bill 2 from 2 at 9, bill 3 from 1 at 83"
  expect totals(reconciled) == "3 calls, 180 s: agrees"
}

test "calls are billed once, in rising order, and only within the range" {
  calls = [1, 3, 2, 3, 9].flat_map(call)
  reconciled = reconcile(2, 3, [concat([header_bytes(), calls, trailer_bytes(2, 120)])])
  expect fates(reconciled) == "out_of_range billed billed repeat out_of_range"
  expect numbers(reconciled) == "bill 2 from 1 at 83, bill 3 from 1 at 46"
  expect totals(reconciled) == "2 calls, 120 s: agrees"
}

fn rival_copies() -> (List<u8>, List<u8>) {
  (
    concat([header_bytes(), call(1), longer(2), longer(2), trailer_bytes(2, 120)]),
    concat([header_bytes(), call(1), call(2), trailer_bytes(2, 120)]),
  )
}

test "versions in as many copies are disputed, however often one is repeated" {
  (one, other) = rival_copies()
  reconciled = reconcile(1, 2, [one, other])
  expect fates(reconciled) == "billed disputed disputed; repeat disputed"
  expect numbers(reconciled) == "bill 1 from 1 at 9, disputed 2"
  expect totals(reconciled) == "1 calls, 60 s: differs by 1 calls, 60 s"
}

test "a third copy settles a dispute" {
  (one, other) = rival_copies()
  reconciled = reconcile(1, 2, [one, other, call(2)])
  expect fates(reconciled) == "billed outvoted outvoted; repeat billed; repeat"
  expect numbers(reconciled) == "bill 1 from 1 at 9, bill 2 from 2 at 46"
  expect totals(reconciled) == "2 calls, 120 s: agrees"
}

test "a version in fewer copies than those that tie is disputed with them" {
  both = call(1) + longer(1)
  expect fates(reconcile(1, 1, [call_bytes(1, 5), both, both]))
    == "disputed; disputed disputed; disputed disputed"
}

test "a repeat with no cause leaves the bill alone, and trailers that tie count as none" {
  with_cause = call_with_cause(16)
  reconciled = reconcile(1, 1, [with_cause + trailer_bytes(1, 60), call(1) + trailer_bytes(1, 61)])
  expect fates(reconciled) == "billed; repeat"
  expect reconciled.outcomes is [:billed(Bill { copy_index: 0, start: 0, end: 40, call: billed })]
    and billed.release_cause == :code(16)
  expect totals(reconciled) == "1 calls, 60 s: no trailer"
}

test "the widest range costs nothing, and a call after a copy's trailer takes no part" {
  reconciled = reconcile(0, largest, [[], concat([call(2), trailer_bytes(1, 60), call(3)])])
  expect reconciled.reports[0].pieces.is_empty()
  expect reconciled.reports[1].pieces[2]
    == Piece { start: 45, end: 82, content: :damaged(:after_trailer) }
  expect fates(reconciled) == "; billed"
  expect numbers(reconciled) == "missing 0 to 1, bill 2 from 2 at 0, missing 3 to {largest}"
  expect totals(reconciled) == "1 calls, 60 s: no trailer"
}

test "the smallest and largest numbers can be billed" {
  expect numbers(reconcile(0, largest, [call(0) + call(largest)]))
    == "bill 0 from 1 at 0, missing 1 to {largest - 1}, bill {largest} from 1 at 37"
}

test "with no copies, the whole range is missing" {
  expect numbers(reconcile(4, 4, [])) == "missing 4 to 4"
}

test "a first number that's negative or above the last is refused" {
  expect reconcile(3, 2, [damaged_batch()]) fails :first_is_above_last
  expect reconcile(0, Int.min_value(), []) fails :first_is_above_last
  expect reconcile(each(-1, Int.min_value()), each(-1, 3, largest), []) fails :first_is_negative
}

test "each phone number, the start time, its zone and the duration tell versions apart" {
  (from, to) = each(
    ("55 05 01 F0", "55 05 01 00"),
    ("21 43", "21 44"),
    ("09 30 15", "09 30 16"),
    // This is the same instant.
    ("09 30 15 2B 01", "10 30 15 2B 02"),
    ("10 0C", "10 1C"),
  )

  expect numbers(reconcile(1, 1, [call(1), changed(call(1), from, to)])) == "disputed 1"
}

test "release causes, vendor fields, forms of length and headers don't tell versions apart" {
  expect numbers(reconcile(1, 1, [header_bytes() + call(1), call_with_cause(17)]))
    == "bill 1 from 2 at 0"

  other = each(
    call_bytes(1, 60, extra: "89 00 90 01 42"),
    call_bytes(1, 60, :long),
    call_bytes(1, 60, :indefinite),
    changed(call(1), "E2 23 82 01 01", "E2 24 82 02 00 01"),
    changed(header_bytes(), "01 2C", "01 2D") + call(1),
  )

  expect numbers(reconcile(1, 1, [header_bytes() + call(1), other])) == "bill 1 from 1 at 9"
}

test "the sign of a zone of zero doesn't tell versions apart" {
  (east, west) = (changed(call(1), "2B 01", "2B 00"), changed(call(1), "2B 01", "2D 00"))
  expect numbers(reconcile(1, 1, [east, west])) == "bill 1 from 1 at 0"
}

test "a copy that's passed twice counts twice" {
  expect numbers(reconcile(1, 1, [call(1), longer(1), longer(1)])) == "bill 1 from 2 at 0"
}

test "the trailer in the most copies is used, however it's written" {
  copies: List<[u8]> = [
    call(1) + trailer_bytes(1, 60),
    trailer_bytes(1, 50),
    trailer_bytes(1, 50, :long),
  ]
  expect totals(reconcile(1, 1, copies)) == "1 calls, 60 s: differs by 0 calls, -10 s"
}

test "the trailers of partial resends don't outvote the batch's" {
  resend = call(2) + trailer_bytes(1, 60)
  expect totals(reconcile(1, 3, [resend, resend, damaged_batch()])) == "3 calls, 180 s: agrees"
}

test "a trailer that isn't returned isn't considered" {
  stray = trailer_bytes(1, 60) + call(1)
  after_the_end = concat([call(9), trailer_bytes(1, 60), trailer_bytes(2, 120)])
  expect totals(reconcile(1, 1, [stray])) == "1 calls, 60 s: no trailer"
  expect totals(reconcile(1, 2, [after_the_end, call(1) + call(2)])) == "2 calls, 120 s: no trailer"
}

test "a trailer never settles a dispute" {
  reconciled = reconcile(1, 1, [call(1) + trailer_bytes(1, 60), longer(1)])
  expect numbers(reconciled) == "disputed 1"
  expect totals(reconciled) == "0 calls, 0 s: differs by 1 calls, 60 s"
}

test "the largest trailer counts the range from 1, and not the one from 0" {
  copies: List<[u8]> = [trailer_bytes(largest, largest)]
  expect totals(reconcile(1, largest, copies))
    == "0 calls, 0 s: differs by {largest} calls, {largest} s"
  expect totals(reconcile(0, largest, copies)) == "0 calls, 0 s: no trailer"
}

// ---- Release causes ----

test "the cause in the most copies is billed, and each report keeps its own" {
  copies: List<[u8]> = [
    call_with_cause(17) + trailer_bytes(1, 60),
    call_with_cause(16),
    call_with_cause(16),
  ]
  reconciled = reconcile(1, 1, copies)
  expect reconciled.reports == copies.map(salvage)
  expect fates(reconciled) == "repeat; billed; repeat"
  expect numbers(reconciled) == "bill 1 from 2 at 0"
  expect billed_causes(reconciled) == [:code(16)]
  expect totals(reconciled) == "1 calls, 60 s: agrees"
}

test "a cause is billed even if only one copy has a readable one" {
  reconciled = reconcile(1, 1, [
    call_with_cause(0) + trailer_bytes(1, 60),
    call(1),
    call(1),
    call_with_cause(41),
  ])
  expect fates(reconciled) == "repeat; repeat; repeat; billed"
  expect numbers(reconciled) == "bill 1 from 4 at 0"
  expect billed_causes(reconciled) == [:code(41)]
}

test "only causes from 1 to 127 count" {
  (bad, good) = (call_with_cause(each(0, 128)), each(1, 127))
  expect billed_causes(reconcile(1, 1, [bad, bad, call_with_cause(good), bad])) == [:code(u8(good))]
}

test "of causes that tie, the lowest is billed, in either order" {
  (high, low) = (call_with_cause(41) + trailer_bytes(1, 60), call_with_cause(16))
  (reconciled, swapped) = (reconcile(1, 1, [high, low]), reconcile(1, 1, [low, high]))
  expect numbers(reconciled) == "bill 1 from 2 at 0"
  expect numbers(swapped) == "bill 1 from 1 at 0"
  expect billed_causes(reconciled) == [:code(16)] and billed_causes(swapped) == [:code(16)]
}

test "a copy counts once for each cause that it gives" {
  repetitive = [16, 16, 16, 41].flat_map(code => call_with_cause(code)) + trailer_bytes(1, 60)
  reconciled = reconcile(1, 1, [repetitive, call_with_cause(41)])
  expect fates(reconciled) == "repeat repeat repeat billed; repeat"
  expect numbers(reconciled) == "bill 1 from 1 at 120"
  expect billed_causes(reconciled) == [:code(41)]
}

test "with no readable cause, the first appearance is billed" {
  reconciled = reconcile(1, 1, [call_with_cause(0) + trailer_bytes(1, 60), call(1), call(1)])
  expect numbers(reconciled) == "bill 1 from 1 at 0"
  expect billed_causes(reconciled) == [:unreadable]
  expect billed_causes(reconcile(1, 1, [call(1), call_with_cause(0), call_with_cause(0)]))
    == [:absent]
}

test "an outvoted call's cause counts" {
  copies: List<[u8]> = [
    call_with_cause(16) + trailer_bytes(1, 60),
    call_with_cause(41),
    call_with_cause(41, seconds: 90),
  ]
  reconciled = reconcile(1, 1, copies)
  expect fates(reconciled) == "repeat; billed; outvoted"
  expect numbers(reconciled) == "bill 1 from 2 at 0"
  expect billed_causes(reconciled) == [:code(41)]
  expect totals(reconciled) == "1 calls, 60 s: agrees"
}

test "a cause never settles a dispute" {
  reconciled = reconcile(1, 1, [call_with_cause(16) + trailer_bytes(1, 60), longer(1)])
  expect fates(reconciled) == "disputed; disputed"
  expect numbers(reconciled) == "disputed 1"
  expect totals(reconciled) == "0 calls, 0 s: differs by 1 calls, 60 s"
}

test "each number's cause is settled on its own" {
  batch = concat([call_with_cause(16), call(2), trailer_bytes(2, 120)])
  reconciled = reconcile(1, 2, [batch, call(1) + call_with_cause(41, sequence: 2)])
  expect fates(reconciled) == "billed repeat; repeat billed"
  expect numbers(reconciled) == "bill 1 from 1 at 0, bill 2 from 2 at 37"
  expect billed_causes(reconciled) == [:code(16), :code(41)]
  expect totals(reconciled) == "2 calls, 120 s: agrees"
}

test "an outvoted call isn't billed for being the first with the cause" {
  reconciled =
    reconcile(1, 1, [call_with_cause(41, seconds: 90), call_with_cause(16), call_with_cause(41)])
  expect fates(reconciled) == "outvoted; repeat; billed"
  expect billed_causes(reconciled) == [:code(41)]
  expect totals(reconciled) == "1 calls, 60 s: no trailer"
}

test "a cause that only outvoted calls have gives way to the winning version's best" {
  outvoted = call_with_cause(16, seconds: 90)
  expect billed_causes(reconcile(1, 1, [call_with_cause(41), call(1), outvoted])) == [:code(41)]

  copies: List<[u8]> = [
    outvoted,
    outvoted,
    outvoted,
    call(1),
    call_with_cause(17),
    call_with_cause(41),
    call_with_cause(41),
  ]
  expect numbers(reconcile(1, 1, copies)) == "bill 1 from 6 at 0"
}

test "a winning version with no readable cause doesn't borrow one" {
  reconciled = reconcile(1, 1, [call(1), call(1), call_with_cause(41, seconds: 90)])
  expect fates(reconciled) == "billed; repeat; outvoted"
  expect billed_causes(reconciled) == [:absent]
}

// ---- What to ask for again ----

fn other_caller(sequence: Int) -> List<u8> { changed(call(sequence), "01 F0", "91 F9") }

test "a call that lost bytes joined to the next is asked for until it's outvoted" {
  written = concat([header_bytes(), call(1), other_caller(2), trailer_bytes(2, 120)])
  (joined, resend) = (written[..14] + written[14 + 37..], call(1) + other_caller(2))
  alone = reconcile(1, 2, [joined])
  expect numbers(alone) == "bill 1 from 1 at 9, missing 2 to 2" and requests(alone) == "1 to 2"

  tied = reconcile(1, 2, [joined, resend])
  expect numbers(tied) == "disputed 1, bill 2 from 2 at 37" and requests(tied) == "1 to 1"

  settled = reconcile(1, 2, [joined, resend, call(1)])
  expect numbers(settled) == "bill 1 from 2 at 0, bill 2 from 2 at 37"
  expect totals(settled) == "2 calls, 120 s: agrees" and requests(settled) == ""
}

test "requests rise, stay in the range, and are joined where they touch" {
  (one, other) = ([2, 3, 4, 6, 7, 8, 9].flat_map(call), longer(6) + longer(9))
  expect requests(reconcile(1, 9, [one, other])) == "1 to 1, 4 to 6, 9 to 9"
  expect requests(reconcile(1, 9, [other, one])) == "1 to 1, 4 to 6, 9 to 9"
  expect requests(reconcile(1, 5, [[2, 4, 5].flat_map(call)])) == "1 to 3"
}

test "a disputed number just before a missing one is asked for once" {
  reconciled = reconcile(1, 3, [concat([call(1), call(2), longer(2), trailer_bytes(3, 210)])])
  expect numbers(reconciled) == "bill 1 from 1 at 0, disputed 2, missing 3 to 3"
  expect requests(reconciled) == "2 to 3"
}

test "the whole range is asked for if it's all billed and the trailer doesn't agree" {
  (calls, trailer) = (call(1) + call(2), trailer_bytes(2, 120))
  expect requests(reconcile(1, 2, [call(1) + longer(2) + trailer])) == "1 to 2"
  expect requests(reconcile(1, 2, [calls])) == "1 to 2"
  expect requests(reconcile(1, 2, [calls + trailer, trailer_bytes(2, 121)])) == "1 to 2"
}

test "requests reach both ends of the widest range" {
  expect requests(reconcile(0, largest, [call(1) + call(2)])) == "0 to 0, 2 to {largest}"
  expect requests(reconcile(0, largest, [call(0) + call(largest)])) == "0 to {largest - 1}"
  expect requests(reconcile(0, largest, [])) == "0 to {largest}"
  expect requests(reconcile(largest, largest, [call(largest), longer(largest)]))
    == "{largest} to {largest}"
}
