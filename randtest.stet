// Randomization tests that follow the way a trial's treatments were assigned.

import ./src/design
