// Puts what a batch is split into in a few words, for a test to compare.

import ./salvager { Content, describe, salvage }

// Returns a line such as "header, call 1, padding".
pub fn outline(batch: [u8]) -> Text {
  salvage(batch).pieces.map(piece => label(piece.content)).join(", ")
}

// Expects a batch that's made of these parts to be split back into them, and returns its outline.
pub fn outline_parts(parts: [List<u8>]) -> Text {
  batch = parts.flat_map(part => part)
  expect salvage(batch).pieces.map(piece => piece.end - piece.start) == parts.map(part => part.size)
  outline(batch)
}

fn label(content: Content) -> Text {
  match content {
    :header(_) => "header"
    :call(call) => "call {call.sequence}"
    :trailer(_) => "trailer"
    :padding => "padding"
    :damaged(problem) => describe(problem)
  }
}
