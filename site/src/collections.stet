// The list of the rooms that a player has saved or been sent, oldest first.
import json { Json }

// A slug holds the room's whole drawing.
pub data Entry { slug: Text, name: Text }
Entry is Json

pub type Collection { pub readonly entries: List<Entry> = [] }
  // No drawing is listed twice.
  // allow(slow-guard): a player adds rooms by hand, one at a time.
  claim every i, entry in @entries {
    every earlier in 0..i { @entries[earlier].slug != entry.slug }
  }

pub Collection is Json

pub fn Collection.new() -> Collection { Collection {} }

// A new room goes at the end. One that's listed already takes this name, and keeps its place.
pub fn Collection.add_or_rename(edit self, entry: Entry) {
  spec is_listed = any other in old @entries { other.slug == entry.slug }
  claim @entries.has(entry)
  claim @entries.size == (old @entries).size + (if is_listed { 0 } else { 1 })
  claim every i, was in old @entries {
    @entries[i] == (if was.slug == entry.slug { entry } else { was })
  }

  if @entries.find_where(other => other.slug == entry.slug) is some(place) {
    @entries[place] = entry
  } else {
    @entries.push(entry)
  }
}

// A new room goes at the end, and one that's listed already keeps its name.
pub fn Collection.add_if_new(edit self, entry: Entry) {
  spec is_listed = any other in old @entries { other.slug == entry.slug }
  claim @entries == (if is_listed { old @entries } else { old @entries + [entry] })

  if not @entries.any(other => other.slug == entry.slug) { @entries.push(entry) }
}

pub fn Collection.remove(edit self, slug: Str) {
  claim @entries == (old @entries).filter(entry => entry.slug != slug)

  @entries.retain(entry => entry.slug != slug)
}
