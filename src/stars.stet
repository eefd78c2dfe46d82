// A starred typo can be anywhere in a word. This searches a word for all of them at once, so that
// the time doesn't depend on how many there are.

import ./image { max_typo_size }

// Each typo is in small letters, without its star.
pub type Stars { pub readonly typos: Set<List<u8>>, longest: Size }
  claim every typo in @typos { typo.size <= @longest }

// `text[start..end]` is one of the typos.
pub data Place { start: Size, end: Size }

pub fn Stars.new() -> Stars {
  claim result.typos.is_empty()

  Stars { typos: Set(), longest: 0 }
}

pub fn Stars.add(edit self, typo: [u8]) {
  claim every other: List<u8> {
    @typos.has(other) == (other == typo or (old @typos).has(other))
  }

  @typos.add(typo)
  @longest = max(@longest, typo.size)
}

// Whether the star can stand for all that comes before the typo, in a word that ends with it.
pub spec fn fires_at(word: [u8], typo: [u8]) -> Bool {
  1 <= typo.size <= word.size <= max_typo_size
    and word[word.size - typo.size..] == typo
    and every at in 0..word.size - typo.size { word[at] is 'a'..='z' }
}

pub spec fn Stars.fire_at(self, word: [u8]) -> Bool {
  any typo in @typos { fires_at(word, typo) }
}

// Returns the typos that the text has anywhere.
pub fn Stars.found_in(self, text: [u8]) -> List<List<u8>> {
  claim every typo: List<u8> {
    result.has(typo) == (@typos.has(typo) and not typo.is_empty() and text.contains(typo))
  }

  places = @starting_before(text.size, text)
  prove every place in places { appears_at(text, text[place.start..place.end], place.start) }

  prove every typo in @typos {
    every start in 0..text.size {
      if not typo.is_empty() and appears_at(text, typo, start) {
        places.has(Place { start, end: start + typo.size })
      }
    }
  }

  places.map(place => text[place.start..place.end])
}

fn Stars.starting_before(self, limit: Size, text: [u8]) -> List<Place> {
  claim every place: Place {
    result.has(place) == (place.start < limit and @is_at(text, place.start, place.end))
  }

  var places = List<Place>()
  for start in 0..limit {
    for end in start + 1..min(start + @longest, text.size) + 1 {
      invariant every place: Place {
        places.has(place)
          == ((place.start < start or (place.start == start and place.end < end))
            and @is_at(text, place.start, place.end))
      }

      if @typos.has(text[start..end]) { places.push(Place { start, end }) }
    }
  }

  places
}

pub spec fn Stars.is_at(self, text: [u8], start: Int, end: Int) -> Bool {
  0 <= start < end <= text.size and @typos.has(text[start..end])
}

// Returns the places at whose end a typo would fire as the word is typed, if nothing spared it.
pub fn Stars.firing_in(self, word: [u8]) -> List<Place> {
  claim every place: Place {
    result.has(place)
      == (@is_at(word, place.start, place.end)
        and fires_at(word[..place.end], word[place.start..place.end]))
  }

  claim every typo in @typos {
    every end in 0..=word.size {
      if fires_at(word[..end], typo) {
        any place in result { place.end == end and word[place.start..end] == typo }
      }
    }
  }

  early = word.first_items(max_typo_size)
  letters = early.find_where(key => key is not 'a'..='z') else early.size
  places = @starting_before(letters + 1, early)
  prove every typo in @typos {
    every end in 0..=word.size {
      if fires_at(word[..end], typo) { places.has(Place { start: end - typo.size, end }) }
    }
  }

  places
}
