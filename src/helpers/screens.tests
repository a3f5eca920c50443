// Using the screens.
import test_tabs { BrowserTab, css }

// ## The labels of a request's form

pub const dish_field = "What are you bringing?"
pub const tins_field = "How many tins?"
pub const baking_field = "Minutes to bake"
pub const rise_field = "Minutes to rise"
pub const note_field = "Anything the baker should know?"

// ## The baker's board

pub fn pick(tab: BrowserTab, dish: Str) { tab.click(css(".lists strong", text: dish)) }

pub fn enter_reading(tab: BrowserTab, heat: Str) {
  tab.type("Thermometer, in °C", heat)
  tab.click("Save reading")
}

pub fn take_back_reading(tab: BrowserTab) {
  tab.click("Take back…")
  tab.click("Take it back")
}

// Each bake that's listed as at risk, and what the list says of it.
pub fn at_risk(tab: BrowserTab) -> List<Text> {
  (dishes, risks) = (tab.texts(css(".at-risk strong")), tab.texts(css(".at-risk .risk")))
  expect tab.count(css(".block.at-risk")) == dishes.size
  List.filled_by(dishes.size, i => "{dishes[i]}: {risks[i]}")
}
