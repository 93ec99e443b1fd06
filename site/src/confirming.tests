// The blanks are guessed from their names, so she's asked to confirm them.
import json
import random { Rng }
import test_tabs { BrowserTab, css, open_tab, role }
import ./app
import ./focus { Tab }
import ./steps { download, edit_table, open_saved_json, open_survey, paste_survey, table_rows }
import ./surveys { survey_of }

with test_tabs

fn notice(tab: BrowserTab) -> List<Text> { tab.texts(css("[aria-label='Unconfirmed blanks'] p")) }

fn is_recorded_unconfirmed(tab: BrowserTab) -> Bool {
  download(tab, "Thresholds and decisions (text)").any(line => line.contains("unconfirmed"))
}

const misnamed = survey_of(
  "a,Salmo trutta,100\nb,Cottus gobio,100",
  counts: "id,River,Blankenese,NegCtrl,Field blank\na,500,700,0,0\nb,0,0,40,0",
)

test "the guessed blanks are named on every tab, and the record says that they're unconfirmed" {
  tab = open_survey(misnamed)
  for each_tab in Tab.all {
    tab.click(role(:tab, each_tab.title))
    expect notice(tab)
      == ["Taken for blank controls: Blankenese, Field blank. There are 2 other samples."]
  }

  expect is_recorded_unconfirmed(tab)
}

test "she mends the guess and confirms it, which lasts until there's a new sample" {
  tab = open_survey(misnamed)
  tab.click("Check the samples")
  tab.click("Blankenese is a blank control")
  tab.click("NegCtrl is a blank control")
  expect notice(tab)
    == ["Taken for blank controls: NegCtrl, Field blank. There are 2 other samples."]
  tab.click("Confirm the blanks")
  expect notice(tab) == [] and not is_recorded_unconfirmed(tab)
  tab.click("Species list")
  expect table_rows(tab)
    == ["Salmo trutta Species 1,200", "Cottus gobio Only in blanks 0 40 reads in blanks"]
  tab.reload()
  expect notice(tab) == []
  edit_table(
    tab,
    "Read counts",
    "id,River,Blankenese,NegCtrl,Field blank,Weir\na,500,700,0,0,9\nb,0,0,40,0,0",
  )
  expect notice(tab)
    == ["Taken for blank controls: NegCtrl, Field blank. There are 3 other samples."]
}

test "the notice says so if no sample is taken for a blank" {
  tab = open_survey(survey_of("a,Salmo trutta,100", counts: "id,NegCtrl\na,40"))
  expect notice(tab) == ["No sample is taken for a blank control. There is 1 other sample."]
}

test "confirming is one step for undo" {
  tab = open_survey(misnamed)
  tab.click("Confirm the blanks")
  tab.press("control+z")
  expect notice(tab).size == 1
  tab.click("Redo")
  expect notice(tab) == []
}

test "the example needs no confirming" {
  tab = open_tab("/")
  expect notice(tab) == [] and not is_recorded_unconfirmed(tab)
}

test "work that was saved before there was confirming needs it, though she marked every sample" {
  tab = open_saved_json(
    source: json.encode(survey_of("a,Salmo trutta,100")),
    choices: `{"blanks":{"River":true,"Blank":false}}`,
  )
  expect notice(tab) == ["Taken for blank controls: River. There is 1 other sample."]
  expect tab.count(css(".page > .alert")) == 0
}

test "a sample that leaves the data is a new one when it comes back" {
  tab = open_survey(misnamed)
  tab.click("Confirm the blanks")
  edit_table(tab, "Read counts", "id,Field blank,River\na,0,500")
  expect notice(tab) == []
  edit_table(tab, "Read counts", "id,Field blank,River,NegCtrl\na,0,500,3")
  expect notice(tab) != [] and is_recorded_unconfirmed(tab)
}

// The samples of her own data, and those that she has confirmed. The example has neither.
data Work { samples: List<Text> = [], confirmed: List<Text> = [] }

fn Work.is_guessed(self) -> Bool { @samples.any(sample => not @confirmed.has(sample)) }

// Undo and Redo move `now` through the versions.
data Session { versions: List<Work> = [Work {}], now: Size = 0 }

fn Session.work(self) -> Work { @versions[@now] }

fn Session.record(edit self, work: Work) {
  @versions.truncate(@now + 1)
  @versions.push(work)
  @now += 1
}

type Step = new_data | data_with_decisions | example | mark | confirm | undo | redo | reload

fn perform(tab: BrowserTab, edit session: Session, step: Step, edit rng: Rng) {
  work = session.work()
  names: List<Text> = ["Weir", "Blankenese", "NegCtrl"]
  samples = rng.sample(names, rng.between(1, 3))
  counts = "id,{samples.join(",")}\na{",{rng.below(1_000_000)}".repeat(samples.size)}"
  match step {
    :new_data => {
      paste_survey(tab, survey_of("a,Salmo trutta,100", counts: counts))
      session.record(Work { samples })
    }
    :data_with_decisions => {
      edit_table(tab, "Read counts", counts)
      session.record(Work { samples, confirmed: work.confirmed.filter(it => samples.has(it)) })
    }
    :example if not work.samples.is_empty() => {
      tab.click("Edit your data")
      tab.click("Fill in the example")
      tab.click("Settle the reads")
      session.record(Work {})
    }
    :mark if not work.samples.is_empty() => {
      tab.click(role(:tab, "Samples"))
      tab.click("{work.samples[0]} is a blank control")
      session.record(work)
    }
    :confirm if work.is_guessed() => {
      tab.click("Confirm the blanks")
      session.record(Work { ..work, confirmed: work.samples })
    }
    :undo if session.now > 0 => {
      tab.click("Undo")
      session.now -= 1
    }
    :redo if session.now + 1 < session.versions.size => {
      tab.click("Redo")
      session.now += 1
    }
    :reload => {
      tab.reload()
      session = Session { versions: [work] }
    }
    else => {}
  }
}

test "whatever she does, the page and the record warn just while a sample is unconfirmed" {
  set_time_limit(120s)
  var rng = random.new(each(0..6)), session = Session {}
  tab = open_tab("/")

  // Confirming is drawn more often, since the other steps have to be tried after it.
  steps: List<Step> = Step.all.list() + [:confirm, :confirm, :data_with_decisions]
  for _ in 0..20 {
    perform(tab, edit session, steps[rng.below(steps.size)], edit rng)
    is_guessed = session.work().is_guessed()
    expect notice(tab).size == Int(is_guessed) and is_recorded_unconfirmed(tab) == is_guessed
  }
}
