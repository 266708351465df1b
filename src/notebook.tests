import ./player { Player, beside_page, pointer_on, right }

test "j jots a page down, and a second j leaves no trace of it" {
  var she = Player.new(7)
  plain = she.press(right.repeat(9))
  expect she.press("j").lines().any(line => beside_page(line) == "In your notebook.")
  expect pointer_on(she.press("z")) == "10*"
  expect pointer_on(she.press("j")) == "10"
  expect she.press("z") == plain and not plain.contains("In your notebook.")
  expect she.press("\t")
    .contains("Press j on a page that seems to matter, and it's jotted down here.")
  _ = she.press("q")
  expect she.session.has_quit()
}
