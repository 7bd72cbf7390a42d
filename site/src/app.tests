import test_tabs { css, open_tab }

with test_tabs

test "a wrong address leads back to the overview" {
  tab = open_tab("/nowhere")
  tab.click("Go to the overview")
  expect tab.texts(css("h1")) == ["Where everything is"]
}
