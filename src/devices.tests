// For scenes about what can be read and pressed, which run in Chromium. `texts` and `is_visible`
// also find words that are cut off, so they can't tell.
import test_tabs { BrowserTab, css, open_blank_tab, wait }
import ../share/terms { Name }
import ./account { sign_in_by_form }
import ./scenes { Scene }

pub table Device | width: Int {
  phone          | 390
  desktop        | 1280
}

const height = 800

// Signs someone in on a device of their own, at one of the trial's screens.
pub fn Device.open(self, scene: Scene, name: Str, screen: Str = "") -> BrowserTab {
  tab = open_blank_tab("{name}'s {@name}")
  if self is :phone { tab.add_touch_screen() }
  tab.resize(@width, height)
  tab.visit("/trials/{scene.id}{screen}")
  sign_in_by_form(tab, name, "a-password")
  tab
}

// By itself, `tap` would aim at a sliver beside one of the page's bars, which then takes the touch.
// So this scrolls first, as a person would: into view, and then toward the window's middle.
pub fn Device.press(self, tab: BrowserTab, target: Str) {
  if self is :desktop { return tab.click(target) }
  tab.hover(target)
  tab.scroll_by(target, 0.0, tab.bounding_box(target).y - F64(height / 2))
  wait(1s)  // The page drops a second tap on one spot within half a second.
  tab.tap(target)
}

// In square pixels. Ordinary small print takes over 100.
const least_room_for_a_letter = 80

// The text of each match, which has to be readable with no sideways scrolling.
pub fn shown(tab: BrowserTab, selector: Str) -> List<Text> {
  expect not tab.overflows_horizontally(css(selector))
  expect not tab.overflows_horizontally(css(":has({selector})"))

  // This notices lines that are cut off at the bottom.
  texts = tab.texts(css(selector))
  for i, box in tab.bounding_boxes(css(selector)) {
    expect box.width * box.height >= F64(texts[i].char_count() * least_room_for_a_letter)
  }

  texts
}

// Something that was typed, as a share of what its field may hold, in one word or in several.
pub data Typing { percent: Percent, word_size: WordSize? }
pub type Percent = Int where 1 <= it <= 100
pub type WordSize = Int where 1 <= it <= 30

pub const longest_word = Typing { percent: 100, word_size: none }

// After `start` it has only Ws, which are the widest letters.
pub fn Typing.text(self, start: Str, limit: Int) -> Text {
  word = if @word_size is some(size) { "W".repeat(size) + " " } else { "W" }
  rest = word.repeat(limit).first_bytes((limit - start.size) * @percent / 100)
  "{start}{rest.trim()}"
}

pub fn Typing.name(self, start: Str) -> Name {
  Name.of(@text(start, 60)) else panic("it isn't a name")
}
