fn boundary(due: [Char]) -> Boundary<Char> { Boundary { page: ['b', 'c'], due: copy due } }

fn victims_of(which: Victims, due: [Char]) -> List<Char> { boundary(due).victims(which, 2) }

test victims_of {
  :last_shown, ['d', 'e']     => ['c']
  :next_due, ['d', 'e']       => ['d']
  :next_due, []               => []
  :first_on_page, ['d', 'e']  => ['b']
  :whole_page, ['d', 'e']     => ['b', 'c']
  :all_due, ['d', 'e']        => ['d', 'e']
  :other_due, ['d', 'e', 'f'] => ['e', 'f']
  :other_due, []              => []
  :next_page, ['d', 'e', 'f'] => ['d', 'e']
}

fn key_of(place: Place, due: [Char]) -> Int? {
  boundary(due).key_at(place, Map.of_pairs([('a', 10), ('b', 20), ('c', 30), ('d', 40)]))
}

test key_of {
  :tied_with_last, ['d'] => 30
  :tied_with_next, ['d'] => 40
  :tied_with_next, []    => none
  :just_below, ['d']     => 29
  :just_above, ['d']     => 31
  :lowest, ['d']         => 9
  :highest, ['d']        => 41
}

test "there's no place below key 0" {
  keys = Map.of_pairs([('b', 0), ('c', 0)])
  expect boundary([]).key_at(each(Place.just_below, :lowest), keys) is none
}
