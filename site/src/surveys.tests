// The small surveys that the page tests share.
import ./input/survey { Source }

const fish = "Salmo;Salmo trutta\nSalmo;Salmo salar\nSalmo;Salmo marmoratus\nCottus;Cottus gobio"

pub const salmonids = """
  Salmonidae;Salmo;Salmo trutta
  Salmonidae;Salmo;Salmo salar
  Salmonidae;Oncorhynchus;Oncorhynchus mykiss
  Salmonidae;Oncorhynchus;Oncorhynchus clarkii
  Cottidae;Cottus;Cottus gobio
  Cottidae;Cottus;Cottus perifretum
  """

// Unless there are other counts, sequence a has 500 reads in the river and none in the blank.
pub fn survey_of(
  matches: Str,
  counts: Str = "id,River,Blank\na,500,0",
  classification: Str = fish,
) -> Source {
  Source { classification, matches, counts }
}

// Sequence a has these matches, and the classification is the salmonids.
pub fn matching(matches: [Str]) -> Source {
  survey_of(matches.map(hit => "a,{hit}").join("\n"), classification: salmonids)
}

pub const tie = ["Salmo trutta,100", "Salmo salar,100"]

// It has 100 reads. Of those, 60 could be either newt.
pub const pond = Source {
  classification: "g__Lissotriton; s__vulgaris\ng__Lissotriton; s__helveticus\ng__Homo; s__sapiens",
  matches: "n1\tLissotriton_vulgaris\t100\nn1\tLissotriton_helveticus\t99.5\nh1\tHomo_sapiens\t100\nn9\tHomo_sapiens\t99",
  counts: "id\tPond\tNEG\nn1\t60\t0\nh1\t25\t3\nx1\t15\t0",
}
