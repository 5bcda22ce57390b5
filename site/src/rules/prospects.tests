import ./mishaps { Trouble }
import ./samples { sample_day }

const keys: List<Trouble> = [Trouble { mishap: :keys, begins: 0, due: 40 }]

test "soup is only suggested if there's enough in the pot" {
  expect prospect(sample_day(troubles: keys), :pomfret, :fix(:keys)) == :needs_soup(3)
  expect prospect(sample_day(troubles: keys, spoonfuls: 2), :pomfret, :fix(:keys))
    == :refused(:wrong_size(5))
}

test "the way home from the pot is no way at all" {
  expect prospect(sample_day(), :lin, :go(:staff_room)) == :already_there
  expect way_home(sample_day(), :lin) is none
}
