# numbering
Identifies which numbering scheme a partly typed identifier belongs to. See SPEC.md.
