// Corrections of flagged figures, which a reviewer has to see.
