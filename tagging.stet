// Converts between a tag on every item and labeled spans, repairs impossible sequences of tags,
// renames their labels, and carries spans across to a different division of the same material. For
// a model that reads pieces of words, it spreads spans over those, and gathers its tags back.

pub module

// An importer's release proves this line again for its own labels. src/bounds.stet says how.
must not panic

// The code that runs is directly in src/. The calls share these files.
part src/bounds
part src/spans
part src/tags
part src/conventions
part src/runs
part src/losses
part src/divisions
part src/aligning

// Each job has a file, and gathering has a second for its doubtful spans.
part src/decoding
part src/encoding
part src/repairing
part src/renaming
part src/carrying
part src/spreading
part src/gathering
part src/doubting

// src/specs/ says what the right answers are, for the claims, and is never compiled. Each file has
// the name of the one that it judges. It deliberately calls none of the code, so that one slip
// can't change both. The specs are for types of label whose values all equal themselves.
part src/specs/spans
part src/specs/conventions
part src/specs/runs
part src/specs/divisions
part src/specs/aligning
part src/specs/encoding
part src/specs/repairing
part src/specs/renaming
part src/specs/carrying
part src/specs/spreading
part src/specs/gathering
part src/specs/doubting

// src/proofs/ helps the prover to get from the code to the specs, and no promise to a user depends
// on its wording. Its files are named in the same way, apart from round_trip, which serves a law in
// proved.stet.
part src/proofs/runs
part src/proofs/divisions
part src/proofs/aligning
part src/proofs/encoding
part src/proofs/repairing
part src/proofs/renaming
part src/proofs/spreading
part src/proofs/gathering
part src/proofs/round_trip
