// Splits a batch of call records into what can be billed and what can't.
