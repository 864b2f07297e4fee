// Identifies which numbering scheme a partly typed identifier belongs to.

pub module
