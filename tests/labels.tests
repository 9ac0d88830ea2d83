// A type of label that several tests need.

import bytes { Bytes }
import provenance { Fingerprinted }

// It can be tagged, but only reads back as itself if its line is 0.
pub data Forgetful { file: Text = "orders", line: Int = 0 }

pub Forgetful is Fingerprinted { may read }
pub Forgetful is Bytes { skip line }
