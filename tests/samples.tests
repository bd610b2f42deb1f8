// The words and pieces that the cases of spreading and gathering share.
import tagging { Extent }
import ./helpers { extents }

// "Ada Lovelace met Babbage"
pub const words: List<Extent> = extents([(0, 3), (4, 12), (13, 16), (17, 24)])

// [CLS] Ada _Love lace _met _Bab ba ge [SEP]
pub const pieces: List<Extent> =
  extents([(0, 0), (0, 3), (3, 8), (8, 12), (12, 16), (16, 20), (20, 22), (22, 24), (0, 0)])

// Word 1 is unseen.
pub const three: List<Extent> = extents([(0, 1), (2, 3), (4, 5)])
pub const outer: List<Extent> = extents([(0, 1), (4, 5)])
