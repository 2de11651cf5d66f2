// The notebook's grid of councilors against weights.
import json { Json }
import ./coalition { Seat }
import ./voting { Weight }

pub data Square { seat: Seat, votes: Weight }
pub Square is Json
