# tagging
Converts between a label on every item and labeled spans.
