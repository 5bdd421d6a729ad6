part of word_table

spec fn fills_from_the_left(bucket: Bucket) -> Bool {
  every j in 0..slots {
    every i in 0..j { bucket[i] != 0 or bucket[j] == 0 }
  }
}

spec fn free_slots(bucket: Bucket) -> Int { bucket.count(entry => entry == 0) }

spec fn id_in(entry: u32, tag_bits: TagBits) -> Int {
  opaque

  claim -1 <= result < max_words

  Int(entry >> tag_bits) - 1
}

spec fn tag_in(entry: u32, tag_bits: TagBits) -> u32 {
  opaque

  entry & tag_mask(tag_bits)
}

spec fn is_entry_of(entry: u32, key: Key, id: Int, tag_bits: TagBits) -> Bool {
  entry != 0
    and id_in(entry, tag_bits) == id
    and tag_in(entry, tag_bits) == tag_in(tag_of(key), tag_bits)
}

spec fn is_hit(entry: u32, key: Key, compared: u32) -> Bool {
  opaque

  claim if result { entry != 0 }

  entry != 0 and entry & compared == tag_of(key) & compared
}

// How many buckets a search for the key passes before it comes to this one.
spec fn WordTable.steps_to(self, key: Key, bucket: Int) -> Int {
  first = @first_bucket(key)
  if bucket >= first { bucket - first } else { bucket - first + @buckets.size }
}

spec fn WordTable.is_full_for(self, key: Key, steps: Int) -> Bool {
  every at, bucket in @buckets { @steps_to(key, at) >= steps or bucket[slots - 1] != 0 }
}

spec fn WordTable.leads_to(self, key: Key, bucket: Int) -> Bool {
  @is_full_for(key, @steps_to(key, bucket))
}

// A search has passed this many buckets, which are all full, and has come to `bucket`.
spec fn WordTable.is_step(self, key: Key, bucket: Int, steps: Int) -> Bool {
  0 <= bucket < @buckets.size
    and (@steps_to(key, bucket) == steps or steps == @buckets.size)
    and @is_full_for(key, steps)
}

pub spec fn WordTable.is_searched_by(self, search: Search) -> Bool {
  search.buckets_passed < @buckets.size
    and search.hits < 1 << slots
    and @is_step(search.key, search.bucket, search.buckets_passed)
}

pub spec fn WordTable.work_left(self, search: Search) -> Int {
  (@buckets.size - search.buckets_passed) * (1 << slots) + search.hits
}

pub spec fn WordTable.will_offer(self, search: Search, id: Int) -> Bool {
  opaque

  bucket = @buckets.get(search.bucket) else return false
  @meets(search.key, search.compared, id, search.buckets_passed + 1) or any at, entry in bucket {
    has_bit(search.hits, at) and entry != 0 and id_in(entry, @tag_bits) == id
  }
}

// A search has a hit with this id, once it has passed so many buckets or more.
spec fn WordTable.meets(self, key: Key, compared: u32, id: Int, steps: Int) -> Bool {
  any at, bucket in @buckets {
    @steps_to(key, at) >= steps and @leads_to(key, at) and any entry in bucket {
      is_hit(entry, key, compared) and id_in(entry, @tag_bits) == id
    }
  }
}

proof fn entry_is_a_hit(entry: u32, filed: Key, key: Key, tag_bits: TagBits) {
  require entry != 0 and tag_in(entry, tag_bits) == tag_in(tag_of(filed), tag_bits)
  require filed.letters == key.letters
  claim is_hit(entry, filed, tag_mask(tag_bits))
  claim is_hit(entry, key, tag_mask(tag_bits) & ~accent_mask)

  prove tag_of(filed) & ~accent_mask == tag_of(key) & ~accent_mask
}

proof fn search_meets_the_word(words: WordTable, filed: Key, key: Key, id: Int) {
  require words.has(filed, id) and filed.letters == key.letters
  claim words.meets(filed, tag_mask(words.tag_bits), id, 0)
  claim words.meets(key, words.letters_mask(), id, 0)

  unfold words.has(filed, id)
  prove every entry: u32 {
    if is_entry_of(entry, filed, id, words.tag_bits) {
      is_hit(entry, filed, tag_mask(words.tag_bits)) and is_hit(entry, key, words.letters_mask())
    }
  } by {
    entry_is_a_hit(entry, filed, key, words.tag_bits)
  }
}

proof fn search_meets_its_words(words: WordTable, key: Key) {
  claim every id in 0..max_words {
    if words.has(key, id) { words.meets(key, tag_mask(words.tag_bits), id, 0) }
  } by {
    search_meets_the_word(words, key, key, id)
  }

  claim every id in 0..max_words {
    every filed: Key {
      if words.has(filed, id) and filed.letters == key.letters {
        words.meets(key, words.letters_mask(), id, 0)
      }
    }
  } by {
    search_meets_the_word(words, filed, key, id)
  }
}

proof fn adding_keeps_the_rest(
  before: WordTable,
  after: WordTable,
  bucket: Int,
  slot: Int,
  key: Key,
  id: Int,
) {
  require before.tag_bits == after.tag_bits and before.buckets.size == after.buckets.size
  require every at, was in before.buckets {
    every lane, entry in was { entry == 0 or after.buckets[at][lane] == entry }
  }

  require 0 <= bucket < after.buckets.size and 0 <= slot < slots and before.leads_to(key, bucket)
  require is_entry_of(after.buckets[bucket][slot], key, id, after.tag_bits)
  claim after.has(key, id) by { unfold after.has(key, id) }
  claim every other: Key {
    every its_id in 0..max_words {
      if before.has(other, its_id) { after.has(other, its_id) }
    }
  } by {
    unfold before.has(other, its_id)
    unfold after.has(other, its_id)
  }
}

spec fn has_new_id(before: u32, after: u32, new_ids: [u32], tag_bits: TagBits) -> Bool {
  if before == 0 { return after == 0 }
  after != 0
    and tag_in(after, tag_bits) == tag_in(before, tag_bits)
    and new_ids.get(id_in(before, tag_bits)) is some(id)
    and id == id_in(after, tag_bits)
}

spec fn is_renumbered(before: Bucket, after: Bucket, new_ids: [u32], tag_bits: TagBits) -> Bool {
  every at in 0..slots { has_new_id(before[at], after[at], new_ids, tag_bits) }
}

proof fn renumbering_keeps_them_all(before: WordTable, after: WordTable, new_ids: [u32]) {
  require before.tag_bits == after.tag_bits and before.buckets.size == after.buckets.size
  require every at, bucket in after.buckets {
    is_renumbered(before.buckets[at], bucket, new_ids, after.tag_bits)
  }

  claim every key: Key {
    every id, new_id in new_ids {
      if before.has(key, id) { after.has(key, new_id) }
    }
  } by {
    unfold before.has(key, id)
    unfold after.has(key, new_id)
  }
}
