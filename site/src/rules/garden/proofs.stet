// Rules that compare one of the garden's functions with another. Each function's own claims are
// beside it.
part of garden

// This checks `at_stake` by what raising a youngster would really do. It leaves out nobody that
// would add to the field guide, and nobody that has eaten and would join the branch.
pub proof fn nothing_is_lost_unasked(garden: Garden, egg: Size) {
  require egg < garden.young.size

  spec youngster = garden.young[egg]
  spec raised = raised_copy(garden, youngster.caterpillar.id)
  claim if raised.finds != garden.finds { garden.at_stake().has(youngster.caterpillar) }
  claim if raised.adults != garden.adults and youngster.smudged.size > 0 {
    garden.at_stake().has(youngster.caterpillar)
  }
}

// Nor does it leave out one that the page advises raising.
pub proof fn advised_to_raise_is_at_stake(garden: Garden, youngster: Youngster) {
  require garden.young.has(youngster) and not youngster.is_raised
  claim if advice_for(youngster.caterpillar.worn, youngster.room(), garden.wanted())
      is some(:raise) {
    garden.at_stake().has(youngster.caterpillar)
  }
}

// Whatever has been typed or saved, no name that's shown can spoil the page.
pub proof fn every_name_is_showable(garden: Garden, one: Caterpillar, parent: Str) {
  claim garden.name_of(one) == one.name or is_showable(garden.name_of(one))
  claim garden.name_of_parent(parent) == parent or is_showable(garden.name_of_parent(parent))
}

// A birth or a repeat calls a parent just what its own card does, whoever else shares the name.
pub proof fn parent_is_called_the_same(garden: Garden, parent: Caterpillar) {
  require parent.name == name_for(parent.id)
  claim garden.name_of_parent(parent.name) == garden.name_of(parent)

  prove every id: Size {
    if name_for(id) == name_for(parent.id) { id == parent.id }
  } by {
    names_differ(id, parent.id)
  }
}
