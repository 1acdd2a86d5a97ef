// Looks for arrangements in a layer. A group isn't in any useful order, so a filter rules out most
// of what isn't there, and the rest are only suspects.
part of layer

// Gives each group a filter with a slot for every few words, unless that's been done.
pub fn Layer.make_filters(edit self, words_per_slot: Int) {
  if @has_filters { return }

  @has_filters = true
  @blocks.parallel_each((_, edit block) => {
    var slots = 0
    for edit group in block.groups {
      group.filter_start = slots
      slots += group.size().ceil_div(words_per_slot)
      group.filter_end = slots
    }

    block.filters = List.filled(slots, 0)
    for group in block.groups {
      bloom.add(
        edit block.filters[group.filter_start..group.filter_end],
        block.words[group.start..group.end],
      )
    }
  })
}

// Returns a bit for each spot that the filters don't rule out.
pub simd fn Layer.suspect_mask(self, spots: [Spot]) -> u64 {
  require 1 <= spots.size <= 64

  if not @has_filters { return u64.max_value() >> (64 - spots.size) }

  for spot in spots {
    @with_group(spot.shape, (block, group) => bloom.prefetch(block.filter(group), spot.word))
  }

  var mask: u64 = 0
  for i, spot in spots {
    @with_group(spot.shape, (block, group) => {
      mask |= u64(bloom.may_have(block.filter(group), spot.word)) << i
    })
  }

  mask
}

// Returns none if it would take long to tell, which it never does in the first layer.
pub fn Layer.quickly_has(self, atlas: Atlas, spot: Spot) -> Bool? {
  var answer: Bool? = false
  @with_group(spot.shape, (block, group) => {
    is_quick = @is_first or not @has_filters or group.size() <= atlas.dials.quick_scan
    answer = if is_quick { @position(block, group, spot.word) is not none } else { none }
  })

  answer
}

pub fn Layer.find(self, atlas: Atlas, arrangement: Arrangement) -> Member? {
  var found: Member? = none
  @with_group(try atlas.find(arrangement), (block, group) => {
    if @position(block, group, arrangement.vehicles) is some(at) {
      found = Member { arrangement, tag: block.tag_at(at) }
    }
  })

  found
}

// Returns the block's members that another layer's filters don't rule out.
pub simd fn Block.suspects(self, atlas: Atlas, other: Layer) -> List<Member> {
  var found = List<Member>()
  for group in @groups {
    other.with_group(group.shape, (their_block, theirs) => {
      bloom.each_suspect(
        their_block.filter(theirs),
        @words,
        group.start,
        group.end,
        word => word,
        i => { found.push(@member_at(atlas, i)) },
      )
    })
  }

  found
}

// Returns what's a move away and is in another layer, with inherited tags, and perhaps repeated.
// That's much quicker than making the next layer. `confirm` is asked about each suspect.
pub fn Layer.neighbors_in(
  self,
  atlas: Atlas,
  other: Layer,
  confirm: pure fn(Arrangement) -> Bool,
) -> List<Member> {
  targets = @targets(atlas)
  parallel
    .map(share_out(targets), job => {
      @next_suspects(atlas, other, job).filter(suspect => confirm(suspect.arrangement))
    })
    .flatten()
}

simd fn Layer.next_suspects(self, atlas: Atlas, other: Layer, targets: [Target]) -> List<Member> {
  var found = List<Member>()
  for target in targets {
    other.with_group(target.shape, (their_block, theirs) => {
      for inlet in atlas.shapes[target.shape].inlets {
        exchange = inlet.swap
        for bin in 0..@bin_count() {
          @arrivals(atlas, inlet, bin, (block, start, end) => {
            bloom.each_suspect(
              their_block.filter(theirs),
              block.words,
              start,
              end,
              word => exchange.apply(word),
              i => {
                parent = block.member_at(atlas, i)
                if atlas.lets_in(inlet, parent.arrangement) {
                  found.push(Member { ..parent, arrangement: parent.arrangement.after(inlet.move) })
                }
              },
            )
          })
        }
      }
    })
  }

  found
}

// Returns where a group's word is in its block.
fn Layer.position(self, block: Block, group: Group, word: u64) -> Int? {
  if @has_filters and not bloom.may_have(block.filter(group), word) { return none }

  bin = @bin_of(word)
  words = block.bin_words(group, bin)
  at = if @is_first { words.partition_point(other => other < word) } else { scan(words, word) }
  if words.get(at) == word { block.bin_bounds(group, bin)[0] + at } else { none }
}

simd fn scan(words: [u64], wanted: u64) -> Int {
  for i, word in words {
    if word == wanted { return i }
  }

  words.size
}

inline fn Block.filter(self, group: Group) -> [u64] {
  @filters[group.filter_start..group.filter_end]
}
