// The second half of a double click, when the first has closed what it was made in.
import test_tabs { BoundingBox, BrowserTab, css, open_tab, role, wait }
import ./input/survey { Source }
import ./steps { balance, fill_in, pick }

with test_tabs

// It has 110 reads, and names two species.
const salmon = Source {
  classification: "Salmo;Salmo trutta\nSalmo;Salmo salar",
  matches: "a,Salmo trutta,100\na,Salmo salar,98.5\nb,Salmo salar,97.5",
  counts: "id,R,Blank\na,50,0\nb,60,0",
}

fn thresholds(tab: BrowserTab) -> List<Text> {
  ["Close if within", "Minimum score", "Minimum reads"].map(label => tab.value(label))
}

test "a double click that closes the data dialog changes no threshold, and a later click does" {
  set_time_limit(120s)
  (width, height) = each((1440, 900), (1440, 790), (1536, 730))
  tab = open_tab("/")
  tab.resize(width, height)
  fill_in(tab, salmon)
  tab.double_click("Settle the reads")
  expect thresholds(tab) == ["1", "97", "10"] and balance(tab) == ["110", "110", "0", "0"]
  expect tab.texts(css(".species-count b")) == ["2"]

  tab.click("Edit your data")
  tab.double_click("Cancel")
  expect thresholds(tab) == ["1", "97", "10"] and balance(tab) == ["110", "110", "0", "0"]
  expect tab.texts(css(".species-count b")) == ["2"] and tab.count(role(:dialog)) == 0

  wait(1s)
  tab.click("Minimum reads slider")
  expect thresholds(tab) == ["1", "97", "100"]
}

// Returns all that a stray press could change.
fn page_of(tab: BrowserTab) -> (Text, Text?, Text) {
  wait(1s)
  focused = if tab.count(css(":focus")) == 0 { "" } else { tab.name_of(css(":focus")) }
  (tab.screen(), tab.stored(:local, "choices"), focused)
}

// Runs the steps in two browsers. They leave the pointer on the target that they return, and it's
// then clicked once in the first browser and twice in the second.
fn expect_as_one_click(width: Int, height: Int, steps: fn(BrowserTab) -> Text) {
  var pages = List<(Text, Text?, Text)>()
  for is_double in [false, true] {
    tab = open_tab("/", browser: "{is_double}")
    tab.resize(width, height)
    tab.set_frame_rate(4)
    target = steps(tab)
    if is_double {
      tab.double_click(target)
    } else {
      tab.pointer_down()
      tab.pointer_up()
    }

    pages.push(page_of(tab))
    tab.close()
  }

  expect pages[1] == pages[0]
}

fn point_to(tab: BrowserTab, target: Str) -> Text {
  wait(1s)
  tab.hover(target)
  target
}

test "a double click on a dialog's button does what one click does, at any size" {
  set_time_limit(120s)
  (width, height) = each((1440, 900), (1280, 720), (1024, 1400), (390, 800))
  (opener, closer) = each(
    ("Paste your data", "Settle the reads"),
    ("Paste your data", "Cancel"),
    ("Try an example checklist", "Apply the checklist"),
    ("Try an example checklist", "Cancel"),
  )
  expect_as_one_click(width, height, tab => {
    tab.click(opener)
    point_to(tab, closer)
  })
}

// Points at the part of the open dialog's backdrop that lies over a control.
fn point_over(tab: BrowserTab, control: BoundingBox) -> Text {
  dialog = tab.bounding_box(role(:dialog))
  (x, y) = (control.x + control.width / 2.0, control.y + control.height / 2.0)
  tab.point_at(role(:dialog), x - dialog.x, y - dialog.y)
  role(:dialog)
}

test "so does one outside a dialog, whatever kind of control is behind it" {
  set_time_limit(120s)
  control = each(
    "Minimum score slider",
    "Minimum score",
    "Samples shown",
    "Download",
    role(:tab, "Species list"),
    css(".tray[aria-label^='Unassigned']"),
  )
  expect_as_one_click(1600, 1500, tab => {
    behind = tab.bounding_box(control)
    tab.click("Add a checklist")
    wait(1s)
    point_over(tab, behind)
  })
}

test "so does one on an option, which lies over the thresholds" {
  set_time_limit(120s)
  option = each(2, 4, 6)
  expect_as_one_click(1440, 1200, tab => {
    pick(tab, "Salmo salar")
    tab.click("Move")
    tab.type("New parent", "a")
    point_to(tab, css("[role=option]:nth-of-type({option})"))
  })
}

test "so does one in the menu, or one that closes the selection in a narrow window" {
  set_time_limit(120s)
  expect_as_one_click(390, 800, tab => {
    tab.click("Download")
    point_to(tab, "Thresholds and decisions (text)")
  })

  expect_as_one_click(800, 800, tab => {
    pick(tab, "Salmo")
    point_to(tab, "Close")
  })
}
