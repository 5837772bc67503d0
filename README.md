# Damaged Call Record Salvager
A library for a C loader. It decodes a batch of BER call records, finds its footing after damage,
and accounts for every byte. SPEC.md is the brief, and NOTES.md has the rules.
