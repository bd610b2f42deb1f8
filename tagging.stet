// Converts between a tag on every item and labeled spans, repairs impossible sequences of tags, and
// carries spans across to a different division of the same material.

pub module

part src/tags
