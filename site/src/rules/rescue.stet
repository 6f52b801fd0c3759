// Reads the logbook from the browser's text, which may have been damaged.
import json
import ./logbook { Logbook }

pub fn read(text: Str) -> Logbook { json.try_decode<Logbook>(text) else Logbook {} }
