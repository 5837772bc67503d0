// Reconciles drawn copies, and checks the library against the model and against what was written.

import random
import ./helpers { Form, call_bytes, call_with_cause, header_bytes, hex, trailer_bytes }
import ./reconciling_model
import ./records { Call }
import ./salvager { Outcome, Reconciliation, reconcile, salvage }
import ./writer { WrittenCall }

// There are few values, so that copies often share a number, a version, a cause or a trailer.
type Number = Int where 0 <= it <= 4
type Minutes = Int where 0 <= it <= 2
type Cause = Int where 0 <= it <= 3  // 0 is unreadable.
data Drawn { sequence: Number, minutes: Minutes, form: Form, cause: Cause?, is_cut: Bool }
type Part = header | call(Drawn) | trailer(Number, Minutes) | noise

// Each copy ends with a trailer, since one that's drawn among its parts is mostly a stray.
data Sent { parts: Parts, trailer: (Number, Minutes)? }
type Parts = List<Part> where it.size <= 8
type Copies = List<Sent> where it.size <= 6

fn Part.bytes(self) -> List<u8> {
  match self {
    :header => header_bytes()
    :call(drawn) => {
      bytes = call_bytes(drawn.sequence, 60 * drawn.minutes, drawn.form, drawn.cause)
      copy bytes[..bytes.size - Int(drawn.is_cut)]
    }
    :trailer(calls, minutes) => trailer_bytes(calls, 60 * minutes)
    :noise => hex("42 E2")
  }
}

fn Sent.bytes(self) -> List<u8> {
  var bytes = @parts.flat_map(part => part.bytes())
  if @trailer is some((calls, minutes)) { bytes += trailer_bytes(calls, 60 * minutes) }
  bytes
}

fn reconciled(first: Int, last: Int, copies: [List<u8>]) -> Reconciliation {
  reconcile(first, last, copies.map(bytes => bytes[..]))
}

fn expect_model_agrees(first: Int, last: Int, copies: [List<u8>]) {
  reports = copies.map(bytes => salvage(bytes))
  expect reconciled(first, last, copies) == reconciling_model.reconciled(first, last, reports)
}

test "copies are reconciled as the model does it" (a: Number, b: Number, sent: Copies) {
  expect_model_agrees(min(a, b), max(a, b), sent.map(each => each.bytes()))
}

test "the model agrees on every way that four copies can give one call and its trailer" {
  set_time_limit(120s)
  (short, long) = (call_bytes(1, 60), call_bytes(1, 90))
  (agreeing, other) = (trailer_bytes(1, 60), trailer_bytes(1, 90))
  kinds = [copy agreeing, short + other, long + agreeing, long + short + long, call_bytes(1, 5)]
  expect_model_agrees(1, 1, List.filled_by(4, _ => copy kinds[each(0..kinds.size)]))
}

test "the model agrees on every way that four copies can give one call's cause" {
  set_time_limit(120s)
  (low, high) = (call_with_cause(16), call_with_cause(41))
  (unreadable, other_version) = (call_with_cause(0), call_with_cause(41, seconds: 90))
  kinds = [unreadable, copy low, copy high, high + high + low, other_version]
  expect_model_agrees(1, 1, List.filled_by(4, _ => copy kinds[each(0..kinds.size)]))
}

// Leaves out which appearance of a version is billed, but keeps its cause if that's readable.
fn without_place(outcome: Outcome) -> Text {
  :billed(bill) = outcome else return "{outcome}"
  cause: Text = if bill.call.release_cause is :code(code) { ", cause {code}" } else { "" }
  "{bill.call.sequence} for {bill.call.seconds} s{cause}"
}

test "the order of the copies changes nothing that's billed or asked for" (
  a: Number,
  b: Number,
  sent: Copies,
  seed: u64,
) {
  var copies = sent.map(each => each.bytes()), rng = random.new(seed)
  before = reconciled(min(a, b), max(a, b), copies)
  rng.shuffle(edit copies)
  after = reconciled(min(a, b), max(a, b), copies)
  expect after.outcomes.map(without_place) == before.outcomes.map(without_place)
  expect after.comparison == before.comparison
  expect after.requests == before.requests
}

test "two good copies of any call outvote one with any bit flipped" (
  written: WrittenCall,
  place: u16,
) {
  (good, call) = (written.bytes(), written.expected())
  var bad = copy good
  bad[Int(place) / 8 % bad.size] ^= u8(1) << (place % 8)
  outcomes = reconciled(call.sequence, call.sequence, [bad, good, good]).outcomes
  :billed(bill) = outcomes[0] else panic("not billed")
  expect bill.call == Call { ..call, release_cause: bill.call.release_cause }
  if call.release_cause is :code(_) { expect bill.call == call }
}
