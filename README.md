# Find the Hidden Dominoes

Makes puzzles in which a full set of dominoes has been laid out and its borders erased.
