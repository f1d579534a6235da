cue,text
L2,"@M glares at @T[, who drips in the doorway]."
L7,@M [slowly] looks away.
