// A Session runs the view with no terminal.

test "a new board has four columns and two lanes" {
  var app = App.new(), session = ui.Session.new((80, 24))
  screen = session.render((edit provider) => with ui.View = edit provider { show(edit app) }).text()
  for label in ["To do 0", "Doing 0/3", "Review 0/2", "Done 0", "Features", "Fixes"] {
    expect screen.contains(label)
  }
}
