// An invented survey of an English chalk stream. The species are real, but no number is.
import ../input/survey { Source }

const classification: Str = embed "classification.txt"
const matches: Str = embed "matches.csv"
const counts: Str = embed "counts.csv"

pub const checklist_title = "Chalk stream fishes"
pub const checklist: Str = embed "checklist.txt"
pub const checklist_groups: List<Text> = ["actinopterygii", "petromyzonti"]

pub fn source() -> Source { Source { classification, matches, counts } }
