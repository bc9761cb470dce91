// Ladders or marks that a tab hasn't been able to save, on top of those that are saved.

pub type Overlay<K: Key + Copy + Owned, V: Equal + Copy + Owned> {
  saved: Map<K, V>,
  pub readonly unsaved: Map<K, V>,
}

pub fn Overlay.new(take saved: Map<K, V>) -> Overlay<K, V> { Overlay { saved, unsaved: Map() } }

pub fn Overlay.get(self, key: K) -> V? { @unsaved.get(key) else @saved.get(key) }

pub fn Overlay.set(edit self, key: K, value: V) {
  claim every other: K {
    @get(other) == if other == key { some(value) } else { old @get(other) }
  }

  @unsaved[key] = value
}

// Takes in what's saved now. Where that has changed, it's later than this tab's edit.
pub fn Overlay.follow(edit self, take newest: Map<K, V>) {
  claim every key: K {
    @get(key)
      == if newest.get(key) == old @saved.get(key) { old @get(key) } else { newest.get(key) }
  }

  @unsaved.retain((key, value) => newest.get(key) == @saved.get(key) and newest.get(key) != value)
  @saved = newest
}

pub fn Overlay.all(self) -> Map<K, V> {
  claim every key: K { result.get(key) == @get(key) }

  var all = copy @saved
  for key, value in @unsaved { all[key] = value }
  all
}
