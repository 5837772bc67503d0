// Damages a batch, answers each request as the switch would, and checks what's billed in the end
// against what was written.

import ./helpers { Form, call_bytes, header_bytes, hex, integer, trailer_bytes }
import ./records { Call }
import ./salvager { Run, reconcile, salvage }

// The numbers go from one byte to two, and from one first byte to the next.
const ranges = [
  Run { first: 1, last: 3 },
  Run { first: 126, last: 128 },
  Run { first: 511, last: 513 },
]

// Each call has its own caller. They're all as long, so the trailer can't tell one from another.
fn written(run: Run, form: Form) -> List<u8> {
  var bytes = header_bytes(form)
  for number in run.first..=run.last {
    bytes += call_bytes(number, 60, form).replace(hex("01 F0"), hex("01 F{number % 10}"))
  }

  count = run.last - run.first + 1
  bytes + trailer_bytes(count, 60 * count, form)
}

fn calls_in(batch: [u8]) -> List<Call> {
  salvage(batch).pieces.filter_map(piece => if piece.content is :call(call) { call } else { none })
}

// Bills as README.md's example does, once the trailer agrees. Three rounds are enough to fetch the
// calls in doubt, to settle their disputes, and to fetch a trailer.
fn billed_after_resends(range: Run, form: Form, damaged: [u8]) -> List<Call> {
  var copies: List<List<u8>> = [damaged]
  for _ in 0..=3 {
    reconciled = reconcile(range.first, range.last, copies.map(bytes => bytes[..]))
    if reconciled.comparison is :agrees {
      return reconciled.outcomes.filter_map(outcome => {
        :billed(bill) = outcome else return none
        bill.call
      })
    }

    for run in reconciled.requests { copies.push(written(run, form)) }
  }

  []
}

// Without these bytes, 84 04 55 05 01 F1 is 84 01 F1, which is the calling number 1. An indefinite
// length can't show that they're gone, and no number is missing.
const unseen_loss = "04 55 05"

test "damage goes unseen in a call that isn't asked for" {
  damaged = written(Run { first: 1, last: 1 }, :indefinite).replace(hex(unseen_loss), "")
  reconciled = reconcile(1, 1, [damaged])
  expect reconciled.requests.is_empty()
  expect reconciled.outcomes is [:billed(bill)] and bill.call.calling.size == 1
}

test "unless a loss goes unseen, resends get each call billed once, to its own caller" {
  set_time_limit(120s)
  (range, form) = (each(ranges), each(Form.shortest, Form.indefinite))
  batch = written(range, form)
  calls = calls_in(batch)
  expect calls.size == 3
  for end in 1..=batch.size {
    for start in 0..end {
      damaged = batch[..start] + batch[end..]
      is_unseen = form is :indefinite and batch[start..end] == hex(unseen_loss)
      expect billed_after_resends(range, form, damaged)
        == if is_unseen { calls_in(damaged) } else { calls }
    }
  }
}

// A phone number or a start time can be changed unseen, so those aren't compared.
test "whichever bit is flipped, resends get each number billed for its own duration" {
  set_time_limit(120s)
  (range, form) = (each(ranges), each(Form.all))
  batch = written(range, form)
  charges = calls_in(batch).map(call => (call.sequence, call.seconds))
  expect charges.size == 3
  for place in 0..8 * batch.size {
    var damaged = copy batch
    damaged[place / 8] ^= u8(1) << (place % 8)
    billed = billed_after_resends(range, form, damaged)
    expect billed.map(call => (call.sequence, call.seconds)) == charges
  }
}

// README.md tells a caller to remove repeats by number and version, and to check numbers by
// reconciling.
test "whatever number a call is given, it's no repeat, and reconciling one copy notices" {
  (range, form) = (Run { first: 1, last: 3 }, each(Form.all))
  (right, wrong) = (each(1, 2, 3), each(0..128))
  if wrong == right { return }

  damaged = written(range, form).replace(integer(0x82, right, form), integer(0x82, wrong, form))
  calls = calls_in(damaged)
  expect salvage(damaged).comparison is :agrees
  expect calls[right - 1].sequence == wrong and Set.of(calls).size == 3
  expect reconcile(1, 3, [damaged]).requests.any(run => run.first <= right <= run.last)
}
