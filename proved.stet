// Brings the pub modules together, so that claims about the whole library cover both.

import ./playhead
import ./simulator
