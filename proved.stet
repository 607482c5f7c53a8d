// Claims about several calls together. The package doesn't call anything here.

import ./missing { Gap, Gaps }

// What `totals.gaps` claims of the gaps that remain is true of the list that a caller collects.
pub fn collected(take gaps: Gaps) -> List<Gap> {
  claim result == (old gaps).remaining()

  (take gaps).list()
}
