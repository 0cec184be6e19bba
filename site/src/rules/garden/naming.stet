// What each caterpillar is called.
part of garden

// What the player knows a caterpillar as.
pub fn Garden.name_of(self, caterpillar: Caterpillar) -> Text {
  if @nicknames.get(caterpillar.id) is some(name) and is_showable(name) { return name }
  caterpillar.name
}

// The same, for a parent that a birth or a repeat recalls by the name that it hatched with.
pub fn Garden.name_of_parent(self, hatched_as: Str) -> Text {
  for id, nickname in @nicknames {
    if name_for(id) == hatched_as and is_showable(nickname) { return nickname }
  }

  hatched_as
}

pub fn Garden.can_rename(self, id: Size) -> Bool {
  id >= wild_count and @adults.any(it => it.id == id)
}

pub fn Garden.rename(edit self, id: Size, naming: Naming) {
  claim identical(self, Garden { ..old self, nicknames: @nicknames })

  // An adult that isn't wild takes the name, and nobody else's changes.
  claim every one: Caterpillar {
    if one.id == id and id >= 3 and @adults.any(it => it.id == id) {
      if naming is :nickname(name) { @name_of(one) == name } else { @name_of(one) == one.name }
    } else {
      @name_of(one) == (old self).name_of(one)
    }
  }

  if not @can_rename(id) { return }
  match naming {
    :nickname(name) => @nicknames[id] = name
    :hatched_with => _ = @nicknames.swap_remove(id)
  }
}
