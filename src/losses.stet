// What encoding, renaming and spreading say of a span that tags can't express.

part of tagging

// A span that wouldn't come back from the tags as it was.
pub data Loss<L: Owned> { span: Span<L>, cause: Cause<L> }

Loss<L: Shown + Owned> is Shown {
  fn text(self) -> Text {
    match @cause {
      :empty => "the span {@span} has no items to tag"
      :bad_label => "the span {@span} has a label that doesn't equal itself"
      :overlaps(other) => "the span {@span} overlaps {other}"
      :merges_with(other) => "the span {@span} can't be told apart from {other}"
    }
  }
}

pub type Cause<L: Owned> =
  | empty                 // It has no item to put a tag on.
  | overlaps(Span<L>)     // An item has only one tag, and that other span got it.
  | merges_with(Span<L>)  // IO can't tell it from the span that it follows, which has its label.
  | bad_label             // Its label doesn't equal itself, as NaN doesn't.
