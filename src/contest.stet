// All that decides who is admitted where.
import ./choices { Choices }
import ./programme { Programme }
import ./sheet { Sheet }

// Candidates are known by their positions in the scores, and programmes by theirs in their file.
pub data Contest { sheet: read Sheet, programmes: [Programme], choices: [Choices] }
  where choices.size == sheet.size
