// An invented survey of an English chalk stream. The species are real, but no number is.
import ../input/survey { Source }

const classification: Str = embed "classification.txt"
const matches: Str = embed "matches.csv"
const counts: Str = embed "counts.csv"

pub fn source() -> Source { Source { classification, matches, counts } }
