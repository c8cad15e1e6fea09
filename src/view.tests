import ./floors { Floor }

// Returns the text on the screen after these keys are typed.
fn screen_after(typed: Str) -> Text {
  var app = App(Floor(6, 2)), session = ui.Session.new((80, 24))
  session.send_keys(typed)
  frame = session.render((edit provider) => with ui.View = edit provider { show(edit app) })
  frame.text()
}

test "each stamp has a key" { expect screen_after("slplclulblw").contains("S P C Q B #") }

test "the cursor stops at the edge" {
  expect screen_after("hk").contains("0,0 floor")
  expect screen_after("jjj\x1b[C").contains("1,1 floor")
}
