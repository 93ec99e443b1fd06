// The names of taxa, as people and reference databases write them.
import unicode

// A name in the form that's compared, so that "Salmo_trutta" and "salmo trutta" are one species.
pub type Key = Text

pub const root_key = ""

// `rank` is in lower case. It and `common` are empty if they aren't known.
pub data Name { latin: Text, common: Text = "", rank: Text = "" }

pub fn Name.key(self) -> Key { unicode.name_key(@latin) }

pub fn Name.familiar(self) -> Str {
  if @common.is_empty() { @latin } else { @common }
}

// By custom, the names of a genus and of all below it are set in italics.
pub fn Name.is_italic(self) -> Bool { @rank is "genus" | "subgenus" | "species" | "subspecies" }

// Reads a cell such as "s__Salmo_trutta (brown trout)". It's none if the cell names nothing. The
// rank is just the one that was written, and ranks.stet decides the one that the taxon gets.
pub fn read_name(cell: Str, column_rank: Str = "") -> Name? {
  (rank, rest) = split_rank(cell) else (column_rank, cell)
  (written, common) = split_common_name(rest)
  spaced = unicode.words(written.replace("_", " ")).join(" ")

  // A name that's all byte order marks would have the root's key, and so be its own parent.
  latin = unicode.trim(spaced)
  if is_missing(latin) { none } else { Name { latin, common, rank } }
}

pub fn is_missing(cell: Str) -> Bool { cell is "" | "NA" | "N/A" | "-" }

// Whether a cell's whole name is "Unassigned". Few have the word, so the rest aren't read twice.
pub fn is_unassigned(cell: Str) -> Bool {
  cell.lower_ascii().contains("unassigned") and read_name(cell)?.key() == "unassigned"
}

fn split_rank(cell: Str) -> (Str, Str)? {
  (prefix, rest) = cell.cut_text("__")
  (try rank_of_prefix(prefix), try rest)
}

table rank_of_prefix(prefix: Str) -> Str? {
  "d"  => "domain"
  "k"  => "kingdom"
  "p"  => "phylum"
  "c"  => "class"
  "o"  => "order"
  "f"  => "family"
  "g"  => "genus"
  "s"  => "species"
  else => none
}

fn split_common_name(text: Str) -> (Str, Str) {
  inside = text.strip_suffix(")") else return (text, "")
  (latin, some(common)) = inside.cut_last('(') else return (text, "")
  if latin.is_blank() { (text, "") } else { (latin, common.trim()) }
}

// Whether a word could be the second half of a species' name, as "trutta" is.
pub fn is_epithet(word: Str) -> Bool { word.bytes.all(letter => letter is 'a'..='z' | '-') }

const ranks: List<Text> = [
  "domain", "kingdom", "group", "division", "phylum", "class", "order", "family", "tribe", "genus",
  "species", "clade",
]

pub fn is_rank(word: Str) -> Bool {
  ["", "sub", "super", "infra"].any(
    prefix => word.strip_prefix(prefix) is some(rest) and ranks.has(rest)
  )
}
