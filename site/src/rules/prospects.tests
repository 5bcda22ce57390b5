import ./mishaps { Trouble }
import ./samples { load_flask, run_until, sample_day, walk }

const keys: List<Trouble> = [Trouble { mishap: :keys, begins: 0, due: 40 }]

test "soup is only suggested if there's enough in the pot" {
  expect prospect(sample_day(troubles: keys), :pomfret, :fix(:keys)) == :needs_soup(3)
  expect prospect(sample_day(troubles: keys, spoonfuls: 2), :pomfret, :fix(:keys))
    == :refused(:wrong_size(5))
}

test "soup is counted across the pot and the flask, as far as that teacher could have it" {
  var day = sample_day(troubles: keys)
  load_flask(edit day, :quill, 2)
  expect prospect(day, :pomfret, :fix(:keys)) == :needs_soup(3)
  day = day.after([walk(:quill, :kitchen_door)])
  expect prospect(day, :pomfret, :fix(:keys)) == :refused(:wrong_size(5))
  expect prospect(day, :quill, :fix(:keys)) == :refused(:wrong_size(3))
  run_until(edit day, 4)
  expect prospect(day, :quill, :fix(:keys)) == :needs_soup(1)
}

test "the way home from the pot is no way at all" {
  expect prospect(sample_day(), :lin, :go(:staff_room)) == :already_there
  expect way_home(sample_day(), :lin) is none
}

test "just before the bell, the way out of a nook only goes as far as the nearest room" {
  var day = sample_day()
  run_until(edit day, 120)
  for _ in 0..3 { day.serve(:lin) }
  day = day.after([
    walk(:lin, :kitchen_door),
    walk(:lin, :sink_pipe),
  ])
  expect refuge(day, :lin) == :staff_room
  run_until(edit day, 146)
  expect status.news(day) == [status.News.last_call(:lin, :drain)]
  expect refuge(day, :lin) == :kitchen
}
