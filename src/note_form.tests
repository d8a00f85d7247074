// A note can't be taken back, so its form has to tell the truth about what it will send.
import test_tabs { BrowserTab, css }
import server/scenarios
import ./main { play }
import ./addressing { chips, click_window }
import ./notes { is_hidden_from }
import ./people { give_role }
import ./residents { Block, four_floors }
import ./threads

// A test that measures an element runs in Chromium, whose forms have habits of their own.
fn use_chromium(tab: BrowserTab) { _ = tab.bounding_box(css("form")) }

fn summary(tab: BrowserTab) -> Text { tab.texts(css("aside hgroup p")).join("") }

// Sends the note, and returns who got it.
fn send(tab: BrowserTab) -> List<Text> {
  tab.click("Send the note")
  expect tab.address().starts_with("/notes/")
  tab.texts(css(".recipients p")).map(line => Text(line.cut(' ').0)).sorted()
}

// ## What's shown as chosen

test "clicking a suggested reach chooses it, so a change of topic leaves it"
    with scenarios, test_tabs {
  play(() => {
    tab = four_floors().ann.open_tab("/write")
    tab.type("Headline", "A hum")
    tab.click("Leak")
    tab.click("Everything below")
    tab.click("Noise")
    expect tab.is_checked("Everything below") and summary(tab) == "2 people in 1C and 2C"
    expect send(tab) == ["bo", "di"]

    tab.visit("/write")
    tab.type("Headline", "A hum")
    tab.click("Leak")
    tab.click("Noise")
    expect tab.is_checked("Adjoining homes") and send(tab) == ["flo"]
  })
}

test "picking an apartment leaves the whole building, even if that was clicked"
    with scenarios, test_tabs {
  play(() => {
    tab = four_floors().sam.open_tab("/write")
    tab.type("Headline", "Water off")
    tab.click("The whole building")
    click_window(tab, "2C")
    expect tab.is_checked("Just these homes") and summary(tab) == "1 person in 2C"

    tab.click("The whole building")
    expect tab.is_checked("The whole building") and chips(tab).is_empty()
    expect send(tab) == ["al", "ann", "bo", "di", "ed", "flo", "gus", "hal"]
  })
}

test "a reach that was clicked for the office isn't shown on a note from home"
    with scenarios, test_tabs {
  play(() => {
    Block { sam, al, ann, bo, di, ed, flo, gus, hal } = four_floors()
    give_role("hal", :superintendent)
    tab = hal.open_tab("/write")
    use_chromium(tab)
    tab.type("Headline", "A hum")
    for label in ["From the office", "Everything below", "Everything below", "From home"] {
      tab.click(label)
    }

    expect tab.is_checked("Adjoining homes") and tab.count(css(".reaches :checked")) == 1
    expect summary(tab) == "2 people in 1C and 2B"

    tab.click("The office only")
    expect send(tab).is_empty()
    id = tab.address().replace("/notes/", "")
    for reader in [hal, sam] { expect not is_hidden_from(reader, id) }
    for outsider in [al, ann, bo, di, ed, flo, gus] { expect is_hidden_from(outsider, id) }
  })
}
