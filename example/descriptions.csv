cue,earliest,text
lights-up,,"A lighthouse kitchen at dusk. Mara, in black, scrubs a table."
L2,lights-up,"Tom drips in the doorway, clutching a suitcase."
L7,,He lowers himself into the armchair.
L7,,Mara looks away.
L9,,"While her back is turned, Tom slips an envelope into his coat."
L12,L11,"Mara stops, the kettle in her hand."
L15,,Edie bustles in with a covered dish.
L23,L22,"Mara feels behind the clock, and finds only dust."
L25,,"He holds her gaze, then slowly draws out the envelope and lays it between them."
L27,,Tom breaks the seal and tilts the page toward the lamp.
L33,,"She tosses him the matches. He starts to climb. High above, the great lamp wakes."
