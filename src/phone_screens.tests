// On a phone, a refusal is in view between the top and the bottom bar, and so is its field.
import test_tabs { BrowserTab, css }
import server/scenarios { wait }
import ./corrections { no_more_tins }
import ./main { play }
import ./readings { usual_monday }

with scenarios, test_tabs

fn expect_between_bars(tab: BrowserTab, target: Str) {
  (top, bottom) = (tab.bounding_box(css(".shell > header")), tab.bounding_box(css(".shell nav")))
  box = tab.bounding_box(target)
  expect top.y + top.height <= box.y and box.y + box.height <= bottom.y
}

test "all of a refused request's reason is above the bottom bar" {
  set_time_limit(2m)
  play(() => {
    tab = usual_monday().bo.open_tab("/")
    tab.resize(390, each(700, 800))
    tab.type("Minutes to rise", "600")
    tab.click("Ask for room on Monday, Mar 1")
    wait(2s)
    expect tab.texts(css(".form-error"))
      == ["That day's heat will be gone before this could be ready. Try another day."]
    expect_between_bars(tab, css(".form-error"))
  })
}

test "a refused correction's field and reason are below the top bar" {
  set_time_limit(2m)
  play(() => {
    tab = usual_monday().ann.open_tab("/bakes")
    tab.resize(390, each(700, 800))
    tab.click("Correct Rye")
    tab.type("How many tins?", "9")
    tab.click("Save changes")
    wait(2s)
    expect tab.texts(css(".field-error")) == [no_more_tins]
    expect_between_bars(tab, css("label:has([aria-invalid=true])"))
    expect_between_bars(tab, css(".field-error"))
  })
}
