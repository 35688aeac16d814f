// Where things are on a phone or in a narrow window, before and after a word is tapped.
import random
import test_tabs { BoundingBox, BrowserTab, css, open_blank_tab, open_tab }

import ./officials { Official }
import ./playing { enter, open_phone, open_with, poem_endings, shown_hint, words_in }
import ./sounds { Gift }

with test_tabs

const far = 5000.0

// Scrolls the page, and never the poem's box.
fn scroll_to(tab: BrowserTab, top: F64) {
  tab.scroll_by(css(".holders"), 0.0, 0.0)  // A step first brings its target into view.
  tab.scroll_by(css(".holders"), 0.0, top + tab.bounding_box(css("html")).y)
}

// A spent word tilts, so it's the middle of each that has to stay put.
fn middles(tab: BrowserTab) -> List<(F64, F64)> {
  tab.bounding_boxes(css(".tile")).map(box => (box.x + box.width / 2.0, box.y + box.height / 2.0))
}

fn expect_unmoved(tab: BrowserTab, before: [(F64, F64)]) {
  for at, (x, y) in middles(tab) {
    expect (x - before[at].0).abs() < 1.0 and (y - before[at].1).abs() < 1.0
  }
}

fn tap_still(tab: BrowserTab, word: Str) {
  before = middles(tab)
  tab.tap(word)
  expect_unmoved(tab, before)
}

test "every screen fits a small phone" {
  set_time_limit(120s)
  tab = open_tab("/meet/gatekeeper?said=coat.oat")
  tab.resize(340, 700)
  tab.click("Say throat, to rhyme with goat")
  for address in [
    "/", "/anthology", "/meet/ferrywoman", "/meet/mayor?said=house.owz", "/bargain/ferrywoman",
    "/bargain/mayor?deal=99999",
  ] {
    tab.visit(address)
    expect not tab.overflows_horizontally(css("html"))
  }
}

test "on a phone, the lesson is on the first screen, above anything to play with" {
  set_time_limit(120s)
  tab = open_with(Gift.all, "/")
  tab.resize(390, 700)
  kind = each("meet", "bargain")
  for official in Official.all {
    tab.visit("/{kind}/{official.name}")
    lesson = tab.bounding_box(css(".lesson"))
    expect 0.0 <= lesson.y and lesson.y + lesson.height <= 700.0
    for control in tab.bounding_boxes(css("#ending, .tile")) {
      expect lesson.y + lesson.height <= control.y
    }
  }
}

type Change = tap_word | type_word | take_back | deal | go_back

test "in a narrow window, any change to a poem that's scrolled back shows its latest line" {
  set_time_limit(120s)
  tab = open_tab("/meet/judge?said=news.ooz-jail.ail")
  tab.resize(each(340, 900), 1000)
  for change in Change.all {
    tab.scroll_by(css(".ongoing"), 0.0, -1000.0)
    match change {
      :tap_word => tab.click("Say queues, to rhyme with shoes")
      :type_word => enter(tab, "deduce")
      :take_back => tab.click("Take it back")
      :deal => tab.click("Deal new words")
      :go_back => tab.back()
    }

    line = tab.bounding_box(css(".verses li:last-child"))
    window = tab.bounding_box(css(".ongoing"))
    expect window.y <= line.y and line.y + line.height <= window.y + window.height
  }
}

test "in a narrow window, buying a word shows both of its couplets, and moves no word" {
  set_time_limit(120s)
  tab = open_with(Gift.all, "/")
  tab.set_reduced_motion(true)
  tab.resize(each(340, 390, 700), 1600)
  for official in Official.all {
    tab.visit("/bargain/{official.name}")
    rows = tab.bounding_boxes(css(".family"))
    tab.click(css(".family:has(.prize):nth-child(2) .theirs .tile:first-child"))
    expect tab.bounding_boxes(css(".family")) == rows
    expect tab.bounding_box(css(".ongoing")).y <= tab.bounding_box(css(".verses li:nth-child(3)")).y
  }
}

test "on a phone, tapping a word doesn't move the others or bring up the keyboard" {
  tab = open_blank_tab()
  tab.add_touch_screen()
  tab.resize(390, 900)
  tab.visit("/meet/gatekeeper")
  before = tab.bounding_box(css(".rhyme-book"))
  tab.tap("Say tea, to rhyme with key")
  tab.tap("Say brie, to rhyme with key")
  expect poem_endings(tab) == "late gate tea fee brie quay"
  expect tab.bounding_box(css(".verses li:last-child")).overlaps(tab.bounding_box(css(".ongoing")))
  expect tab.bounding_box(css(".rhyme-book")) == before and not tab.is_focused("Your ending")
}

test "buying a word halfway down the page moves none, so a second tap on that spot does nothing" {
  set_time_limit(120s)
  excuse = "Buy excuse, to rhyme with shoes"
  tab = open_phone(360, 640, "/bargain/judge?said=goose.ooss-tale.ail-use.ooss")
  scroll_to(tab, 478.0)
  spot = tab.bounding_box(excuse)
  tap_still(tab, excuse)
  whole = tab.bounding_box(css(".frame"))
  tab.finger_down(css(".frame"), spot.x + 20.0 - whole.x, spot.y + 15.0 - whole.y)
  tab.finger_up()
  expect poem_endings(tab).ends_with("excuse snooze")
  expect words_in(tab, ".breath") == "1 breath left"
}

test "at the foot of the Ferrywoman's page, tapping a word moves none" {
  set_time_limit(120s)
  tab = open_phone(390, 664, "/meet/ferrywoman")
  scroll_to(tab, far)
  for word in ["four", "door", "snore"] { tap_still(tab, "Say {word}, to rhyme with oar") }
}

test "tapping a word after a hint moves none" {
  set_time_limit(120s)
  tab = open_phone(390, 664, "/meet/gatekeeper")
  scroll_to(tab, far)
  tab.tap("Hint")
  tap_still(tab, "Say tea, to rhyme with key")
  expect shown_hint(tab) == ""
}

test "tapping a word that ends a link's notice moves none" {
  set_time_limit(120s)
  tab = open_phone(390, each(664, 1600), "/meet/gatekeeper?deal=7.")
  scroll_to(tab, far)
  expect tab.has_text(css("main"), "Part of this link")
  tap_still(tab, "Say tea, to rhyme with key")
  expect not tab.has_text(css("main"), "Part of this link")
}

fn is_on_screen(box: BoundingBox, height: Int) -> Bool {
  0.0 <= box.y and box.y + box.height <= F64(height)
}

fn last_four_lines(tab: BrowserTab) -> List<BoundingBox> {
  tab.bounding_boxes(css(".verses li:nth-last-child(-n + 4)"))
}

test "cornering the Mayor shows her surrender, the closing couplet and the verdict" {
  set_time_limit(120s)
  tab = open_phone(390, 664, "/meet/mayor")
  scroll_to(tab, far)
  for (word, rhyme) in [
    ("house", "cows"), ("nose", "prose"), ("bows", "cows"), ("close", "prose"), ("spouse", "mouse"),
    ("rows", "prose"),
  ] {
    tab.tap("Say {word}, to rhyme with {rhyme}")
  }

  expect poem_endings(tab).ends_with("rows prose time rhyme")
  expect last_four_lines(tab).all(line => is_on_screen(line, 664))
  expect is_on_screen(tab.bounding_box(css("h2", text: "Cornered!")), 664)
}

test "winning the oar on a small phone shows the last two couplets" {
  set_time_limit(120s)
  tab = open_phone(360, 640, "/meet/ferrywoman")
  scroll_to(tab, far)
  for word in ["four", "door", "snore", "shore"] { tab.tap("Say {word}, to rhyme with oar") }
  expect poem_endings(tab).ends_with("shore oar round drowned")
  expect last_four_lines(tab).all(line => is_on_screen(line, 640))
}

// The verdict may only be cut off if the lines above it have been scrolled right to the top.
fn expect_ending_in_view(tab: BrowserTab, height: Int) {
  lines = last_four_lines(tab)
  expect lines.all(line => is_on_screen(line, height))
  expect is_on_screen(tab.bounding_box(css(".verdict")), height) or lines[0].y < 5.0
}

test "however a typed word ends a conversation, the ending comes into view" {
  set_time_limit(120s)
  (width, height) = each((1280, 400), (390, 260))
  tab = open_with(Gift.all, "/")
  tab.resize(width, height)
  for (address, word) in [
    ("/meet/gatekeeper?said=tea.ee-quay.ee-knee.ee", "three"),
    ("/meet/gatekeeper?said=coat.oat", "throat"),
    ("/meet/gatekeeper?deal=7.&said=coat.oat", "throat"),
    ("/meet/gatekeeper?said=knee.ee-three.ee-quay.ee", "coat"),
    ("/bargain/ferrywoman?said=guide.ide-tide.ide-cried.ide", "wide"),
  ] {
    tab.visit(address)
    enter(tab, word)
    expect_ending_in_view(tab, height)
  }
}

test "a finished link opens at its ending, but Back returns to where I left it" {
  set_time_limit(120s)
  tab = open_phone(390, 400, "/meet/gatekeeper?said=tea.ee-quay.ee-knee.ee-three.ee")
  expect_ending_in_view(tab, 400)
  scroll_to(tab, far)
  left_at = tab.bounding_box(css("html")).y
  tab.tap("Deal new words")
  tab.back()
  expect tab.bounding_box(css("html")).y == left_at
}

table Screen         | width: Int | height: Int {
  folded             | 280        | 500
  small              | 360        | 640
  // Here the buttons only fit beside the breath once there's one left.
  large              | 480        | 700
  sideways           | 667        | 320
  too_tall_to_scroll | 390        | 1600
  tablet             | 1024       | 600
}

fn any_text(tab: BrowserTab, selector: Str, edit rng: random.Rng) -> Text {
  rng.choice(tab.texts(css(selector))) else panic("nothing matches")
}

// Chooses a word that can be said, and scrolls it to any height on the screen that it can reach.
fn find_word(tab: BrowserTab, screen: Screen, edit rng: random.Rng) -> Text {
  word = css(".tile:enabled", text: any_text(tab, ".tile:enabled", edit rng))
  tab.scroll_by(word, 0.0, 0.0)
  tab.scroll_by(word, 0.0, tab.bounding_box(word).y - F64(5 + rng.below(screen.height - 50)))
  word
}

test "on any screen, however it's scrolled, no tap moves a word until one brings the ending into view" {
  set_time_limit(300s)
  screen = each(Screen.all)
  var rng = random.new(screen.width)
  tab = open_phone(screen.width, screen.height, "/")
  for official in Official.all {
    for kind in ["meet", "bargain"] {
      tab.visit("/{kind}/{official.name}")
      loop {
        // A hint, a complaint and a draft each take up room until the next word is said.
        if rng.below(3) == 0 { tab.tap("Hint") }
        match rng.below(4) {
          0 => enter(tab, "orange")
          1 => tab.type("Your ending", any_text(tab, ".tile:enabled b", edit rng))
          else => {}
        }

        word = find_word(tab, screen, edit rng)
        before = middles(tab)
        tab.tap(word)
        if tab.count(css(".verdict")) > 0 { break }
        expect_unmoved(tab, before)
        (line, box) =
          (tab.bounding_box(css(".verses li:last-child")), tab.bounding_box(css("#poem")))
        expect box.y <= line.y and line.y + line.height <= box.y + box.height
      }

      expect_ending_in_view(tab, screen.height)
    }
  }
}

type Renewal = new_deal | new_try | turned_round

test "the room that a hint took is given back with a new deal, a new try or a turn of the phone" {
  set_time_limit(120s)
  tab = open_phone(390, 664, "/meet/gatekeeper?said=coat.oat")
  height = tab.bounding_box(css("#poem")).height
  tab.tap("Hint")
  tab.tap("Say tea, to rhyme with key")
  expect tab.bounding_box(css("#poem")).height > height
  match each(Renewal.all) {
    :new_deal => tab.tap("Deal new words")
    :new_try => {
      tab.tap("Say throat, to rhyme with goat")
      tab.tap("Try again")
    }
    :turned_round => tab.resize(664, 390)
  }

  expect tab.bounding_box(css("#poem")).height == height
}
