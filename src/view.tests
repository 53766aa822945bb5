import ./sheet { Sheet }

test "the screen lists the machines" {
  var app = App.new(Sheet.new()), session = ui.Session.new((80, 24))
  frame = session.render((edit provider) => with ui.View = edit provider { show(edit app) })
  expect frame.text().contains("three 8G")
}
