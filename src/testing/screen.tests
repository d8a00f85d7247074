// Reads a diagram, and works the form for a note.
import test_tabs { BrowserTab, css }
import ../../share/windows { Shade }

// The apartments that the page draws in that shade, from the top floor down.
pub fn shaded(tab: BrowserTab, shade: Shade) -> List<Text> {
  tab.texts(css(".window.shade-{shade.name} > b"))
}

// The names on one floor of the diagram, from the first position on.
pub fn drawn_floor(tab: BrowserTab, floor: Int) -> List<Text> {
  row: Text = ".floor[aria-label='Floor {floor}']"
  tab.texts(css("{row} .window > b, {row} .gap"))
}

pub const name_field = "Which apartments is it about?"

pub fn pick_by_name(tab: BrowserTab, name: Str) {
  tab.type(name_field, name)
  tab.press_in(name_field, "enter")
}

pub fn click_window(tab: BrowserTab, name: Str) { tab.click(css(".window[aria-label^='{name}:']")) }

pub fn chips(tab: BrowserTab) -> List<Text> {
  tab.texts(css(".chip")).map(chip => Text(chip.replace("×", "").trim()))
}

pub const start_field = "When it starts, if it's planned"

// A test that measures an element runs in Chromium, whose forms have habits of their own.
pub fn use_chromium(tab: BrowserTab) { _ = tab.bounding_box(css("form")) }

pub fn summary(tab: BrowserTab) -> Text { tab.texts(css("aside hgroup p")).join("") }

// Sends the note, and returns who got it.
pub fn send_note(tab: BrowserTab) -> List<Text> {
  tab.click("Send the note")
  expect tab.address().starts_with("/notes/")
  tab.texts(css(".recipients p")).map(line => Text(line.cut(' ').0)).sorted()
}

// Returns all that the screen shows once whatever folds out has been opened with Enter.
pub fn read_by_keyboard(tab: BrowserTab) -> Text {
  if tab.count(css("summary")) > 0 { tab.press_in(css("summary"), "enter") }
  tab.screen()
}
