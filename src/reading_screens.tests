// What the screens show once the baker has read her thermometer.
import test_tabs { css, open_tab }
import server/scenarios { becomes_true, wait }
import ../share/plan { needs }
import ./helpers/bakes { bake_of }
import ./helpers/dates { wait_until }
import ./helpers/mondays { empty_monday, usual_monday }
import ./helpers/screens { at_risk, enter_reading, pick, take_back_reading }
import ./main { play }

with scenarios, test_tabs

const as_expected: List<Text> = [
  "260°", "225°", "196°", "171°", "149°", "131°", "115°", "101°", "89°",
]

const corrected: List<Text> = ["260°", "225°", "170°", "148°", "130°", "114°", "101°", "89°", "79°"]

test "she enters a reading, sees it marked over the original curve, and takes it back" {
  play(() => {
    monday = usual_monday()
    wait_until(15h)
    tab = monday.open_board()
    original = tab.attribute(css(".plot polyline"), "points")
    enter_reading(tab, "170")
    expect tab.texts(css(".degrees")) == corrected and tab.value("Thermometer, in °C") == ""
    expect tab.texts(css(".latest p")) == ["Latest: 170 °C at 3:00 PM"]
    expect tab.has_text(css(".heading"), "now about 170 °C")
    expect tab.attribute(css(".reading"), "style") == "left: 25%; top: 50%;"
    expect tab.attribute(css(".original"), "points") == original

    tab.click("Change the day")
    expect tab.is_visible("By closing it should be down to 79 °C.")
    tab.click("Cancel")

    take_back_reading(tab)
    expect tab.texts(css(".degrees")) == as_expected
    expect tab.count(css(".reading, .original, .latest")) == 0
  })
}

test "a visitor's form goes by the corrected curve, with no marks" {
  play(() => {
    empty_monday().read_at(15h, 170)
    tab = open_tab("/")
    expect tab.texts(css(".degrees")).all(label => corrected.has(label))
    expect tab.attribute(css(".plot"), "aria-label")
      == "The oven cools from 260 °C at 1:00 PM to 79 °C at 9:00 PM."
    expect tab.count(css(".reading, .original")) == 0
  })
}

test "the curve steps at a reading, and the chart makes room for a hot one" {
  play(() => {
    monday = empty_monday()
    monday.read_at(19h + 30m, 350)

    // The plot runs from 400 °C down to 30. It's 115 at 7:00, 108 at 7:29, 302 at 8:30, and 282
    // at 9.
    points = monday.open_board().attribute(css(".plot polyline:not(.original)"), "points") else ""
    expect points.ends_with(" 75.00,77.03 81.04,78.92 81.25,13.51 93.75,26.49 100.00,31.89")
  })
}

test "the thermometer is there from opening until closing, and says what's wrong with a reading" {
  play(() => {
    monday = empty_monday()
    wait_until(12h + 59m + 50s)
    tab = monday.open_board()
    expect not tab.is_visible("Save reading")
    expect becomes_true(15s, () => tab.is_visible("Save reading"))
    for (typed, why) in [
      ("29", "Enter whole degrees, from 30 to 350 °C."),
      ("351", "Enter whole degrees, from 30 to 350 °C."),
      ("170.5", "Enter a whole number."),
    ] {
      enter_reading(tab, typed)
      expect tab.texts(css(".field-error")) == [why]
    }

    expect monday.board().day.oven.readings == []
    tab.close()
    wait_until(21h)
    expect not monday.open_board().is_visible("Save reading")
  })
}

test "a reading that arrives while she's asked about another isn't taken back in its place" {
  play(() => {
    monday = empty_monday()
    monday.read_at(15h, 170)
    tab = monday.open_board()
    tab.click("Take back…")
    monday.read_at(15h + 1m, 180)
    wait(5s)
    tab.click("Take it back")
    expect monday.board().day.oven.readings.size == 2
  })
}

test "another baker's reading doesn't stop her from calling the day off" {
  play(() => {
    monday = empty_monday()
    wait_until(15h)
    tab = monday.open_board()
    tab.click("Call off…")
    monday.read_at(15h + 1m, 60)
    wait(5s)
    tab.click("The oven needs mending. Sorry!")
    tab.click("Call it off")
    expect tab.is_visible("This day is called off.") and not tab.is_visible("Save reading")
  })
}

test "a cool reading puts the stew and the meringues at risk, and each neighbor hears of their own" {
  play(() => {
    monday = usual_monday()
    monday.read_at(15h, 170)
    tab = monday.open_board()
    expect at_risk(tab) == ["Stew: Too cool, at 95 °C", "Meringues: Too cool, at 84 °C"]
    expect tab.texts(css(".lists h2")) == ["At risk 2", "Waiting 0", "Placed 2"]
    expect tab.texts(css(".placed strong")) == ["Rye", "Buns"]
    expect tab.attribute(css(".block.at-risk[title^=Stew]"), "title")
      == "Stew, 5:00 PM to 7:30 PM. Too cool, at 95 °C"

    ann = monday.ann.open_tab("/bakes")
    expect ann.texts(css(".at-risk")) == ann.texts(css("[aria-label=Stew] .at-risk"))
    expect ann.texts(css(".at-risk"))
      == ["The oven is running cooler than suits it. The baker may move it."]
    expect ann.texts(css("[aria-label=Stew] .task")).has("Into the oven, at 130 °C")
    expect not ann.received_text().contains("Meringues")

    for open in [tab, ann] { open.close() }
    wait_until(17h)
    expect monday.ann.open_tab("/bakes").texts(css(".at-risk"))
      == ["The oven is running cooler than suits it."]
  })
}

test "a hot reading puts all four at risk, and the rye only until the oven has cooled" {
  play(() => {
    monday = usual_monday()
    for heat in [155, 255] { monday.read_at(14h, heat) }
    tab = monday.open_board()
    expect tab.count(css(".reading")) == 1
    expect at_risk(tab) == [
      "Rye: Too hot, at 255 °C",
      "Buns: Too hot, at 246 °C",
      "Stew: Too hot, at 168 °C",
      "Meringues: Too hot, at 128 °C",
    ]

    expect monday.ann.open_tab("/bakes").texts(css("[aria-label=Rye] .at-risk"))
      == ["The oven is running hotter than suits it."]
    wait_until(14h + 7m + 5s)
    expect at_risk(tab)[0] == "Rye: Too hot, at 251 °C"
    wait_until(14h + 8m + 5s)
    expect tab.texts(css(".placed strong")) == ["Rye"] and at_risk(tab).size == 3
  })
}

test "a bake at risk lights up by the corrected curve, and is moved or put back as usual" {
  play(() => {
    monday = usual_monday()
    monday.read_at(15h, 170)
    tab = monday.open_board()
    pick(tab, "Stew")
    expect tab.texts(css(".decision .risk")) == ["Too cool, at 95 °C."]
    expect tab.texts(css(".times strong"))
      == ["3:15 PM", "3:30 PM", "3:45 PM", "4:00 PM", "4:15 PM", "4:30 PM"]
    tab.click("4:00 PM")
    expect tab.texts(css(".times [aria-pressed=true] small")) == ["148° → 107°"]
    tab.click("Move to 4:00 PM")
    pick(tab, "Meringues")
    tab.click("Back to waiting")
    tab.click("Put it back")
    expect tab.texts(css(".lists h2")) == ["Waiting 1", "Placed 3"]
  })
}

test "a bake at risk that has no lit start says why" {
  play(() => {
    monday = empty_monday()
    monday.place(monday.ann, bake_of("Pie", needs(12, 180, 200, 30)), 120)
    monday.place(monday.bo, bake_of("Tart", needs(12, 150, 185, 60)), 150)
    (heat, why) = each(
      (245, "The hearth is full while the heat suits it."),
      (150, "The oven won't stay in its heat for long enough."),
      (195, "It's too late for this to be ready while the heat suits it."),
    )

    monday.read_at(14h, heat)
    wait_until(14h + 6m)
    tab = monday.open_board()
    tab.click(css(".at-risk strong", text: "Pie"))
    expect tab.texts(css(".decision .alert")) == [why]
  })
}
