import ./samples { carry, load_flask, run_until, sample_day, walk }

fn soup(day: Day) -> (Int, Int) { (day.pot(), day.flask.spoonfuls) }

test "filling moves soup from the pot, and changes nobody's size or half hour" {
  var day = sample_day()
  run_until(edit day, 29)
  expect day.fill_flask() fails Spill.on_the_table
  load_flask(edit day, :quill, 3)
  expect soup(day) == (0, 3) and day.staff == sample_day().staff
  day.tick()
  expect day.fill_flask() fails Spill.pot_empty
}

test "nobody can take or fill more than their size, until they've grown" {
  var day = sample_day(spoonfuls: 9)
  load_flask(edit day, :singh, 2)
  expect day.fill_flask() fails Spill.too_much(:singh, 2)
  expect day.take_flask(:tuttle) fails Spill.too_much(:tuttle, 1)
  run_until(edit day, 30)
  day.take_flask(:tuttle)
  expect day.flask == Flask { holder: :tuttle, spoonfuls: 2 }
}

test "the holder drinks from the flask first, and the others from the pot first" {
  var day = sample_day(spoonfuls: 4)
  load_flask(edit day, :pomfret, 1)
  day.serve(:okafor)
  expect soup(day) == (2, 1)
  day.serve(:pomfret)
  expect soup(day) == (2, 0)
  day.serve(:pomfret)
  day.fill_flask()
  expect soup(day) == (0, 1)
  expect day.serve(:tuttle) fails Spill.small_enough
  day.serve(:okafor)
  expect soup(day) == (0, 0) and day.size_of(:okafor) == 3
}

test "the flask is no use to anyone while its holder has orders" {
  var day = sample_day()
  load_flask(edit day, :pomfret, 3)
  day = day.after([walk(:pomfret, :staff_door), walk(:pomfret, :staff_door)])
  expect day.serve(:lin) fails Spill.has_orders(:pomfret)
  expect day.take_flask(:lin) fails Spill.has_orders(:pomfret)
  expect day.fill_flask() fails Spill.has_orders(:pomfret)
  expect day.serve(:pomfret) fails Spill.busy_or_away
  run_until(edit day, 4)
  day.serve(:lin)
}

test "the flask goes along on a lift, slows nobody, and can be shared where it ends up" {
  lift = [carry(:okafor, :quill, :staff_door)]
  var day = sample_day()
  load_flask(edit day, :quill, 2)
  day = day.after(lift)
  expect day.agenda == sample_day().after(lift).agenda
  expect day.take_flask(:okafor) fails Spill.has_orders(:okafor)
  run_until(edit day, 2)
  expect day.take_flask(:lin) fails Spill.flask_elsewhere
  expect day.take_flask(:quill) fails Spill.already_held
  expect day.fill_flask() fails Spill.far_from_the_pot
  day.serve(:okafor)
  day.take_flask(:okafor)
  expect soup(day) == (1, 1) and day.flask_bound_for() == :hall
}

test "the final bell ends taking, filling and serving" {
  var day = sample_day()
  load_flask(edit day, :quill, 1)
  run_until(edit day, 150)
  expect day.take_flask(:lin) fails Spill.school_is_out
  expect day.fill_flask() fails Spill.school_is_out
  expect day.serve(:quill) fails Spill.school_is_out
}
