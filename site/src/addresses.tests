import test_tabs { css, open_tab }

with test_tabs

test "a roof comes before a draft or a night, and a light that's unknown is moonlight" {
  tab = open_tab(each("/?night=3&roof=5__&light=noon", "/?build=7__&roof=5__"))
  expect tab.title() == "An Uncharted Roof · Two Over the Wall"
  expect tab.texts(css(".gauge")) == ["Dead level · 5 ft of slack"]
  expect tab.texts(css("h2")) == ["Moonlight An Uncharted Roof"]
  expect tab.count(css(".safe")) == 1 and tab.count(css("[mask] .safe")) == 0
}

test "a draft comes before a night" {
  tab = open_tab("/?night=3&build=7__")
  expect tab.title() == "Build a Roof · Two Over the Wall" and tab.value("Slack") == "7"
}
