// An index of the places where each name has been mentioned, so that a change needn't search them
// all. A place that it lists may no longer mention the name.
pub type Mentions<Place: Key + Copy + Owned> { places: Map<Text, Set<Place>> }

pub fn Mentions.new() -> Mentions<Place> {
  claim every name: Text, place: Place { not result.has(name, place) }

  Mentions { places: Map() }
}

pub spec fn Mentions.has(self, name: Text, place: Place) -> Bool {
  @places.get(name) is some(places) and places.has(place)
}

pub fn Mentions.add(edit self, names: [Text], place: Place) {
  claim every name: Text, other: Place {
    @has(name, other) == ((old self).has(name, other) or (names.has(name) and other == place))
  }

  for at, added in names {
    invariant every name: Text, other: Place {
      @has(name, other)
        == ((old self).has(name, other) or (names[..at].has(name) and other == place))
    }

    @places.get_or_insert(added, Set()).add(place)
  }
}

pub fn Mentions.forget(edit self, name: Str) {
  claim every other: Text, place: Place {
    @has(other, place) == ((old self).has(other, place) and other != name)
  }

  _ = @places.swap_remove(name)
}

pub fn Mentions.of(self, name: Str) -> Set<Place> {
  claim every place: Place { result.has(place) == @has(name, place) }

  @places.get(name) else Set()
}

pub fn Mentions.count(self, name: Str) -> Size { @places.get(name)?.size else 0 }

pub fn Mentions.of_any(self, names: [Text]) -> Set<Place> {
  claim every place: Place {
    result.has(place) == any name in names { @has(name, place) }
  }

  var found = Set<Place>()
  for at, name in names {
    invariant every place: Place {
      found.has(place) == any done in names[..at] { @has(done, place) }
    }

    found.add_all(@of(name))
  }

  found
}
