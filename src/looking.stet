// Looks for arrangements in a layer. A group isn't in any useful order, so a filter rules out most
// of what isn't there, and the rest are only suspects.
part of layer

// Gives each group a filter with a slot for every few words, unless that's been done.
pub fn Layer.make_filters(edit self, words_per_slot: Int) {
  claim @has_filters
  claim if not old @has_filters {
    every block in @blocks { block.is_filtered() }
  }

  if @has_filters { return }

  @has_filters = true
  @blocks.parallel_each((at, edit block) => {
    invariant every i in 0..at { @blocks[i].is_filtered() }

    block.make_filters(words_per_slot)
  })
}

fn Block.make_filters(edit self, words_per_slot: Int) {
  claim @is_filtered() and @words == old @words

  var slots = 0
  for edit group in @groups {
    group.filter_start = slots
    slots += group.size().ceil_div(words_per_slot)
    group.filter_end = slots
  }

  @filters = List.filled(slots, 0)
  for at, group in @groups {
    spec earlier = @filters
    bloom.add(edit @filters[group.filter_start..group.filter_end], @words[group.start..group.end])
    prove every i in 0..at { has_filter(@filters, @words, @groups[i]) } by {
      stays_filtered(earlier, @filters, @words, @groups[i])
    }
  }
}

// Returns a bit for each spot that the filters don't rule out.
pub simd fn Layer.suspect_mask(self, spots: [Spot]) -> u64 {
  require 1 <= spots.size <= 64
  claim every i, spot in spots {
    if not @has_filters or @may_hold(spot.shape, spot.word) { has_bit(result, i) }
  }

  if not @has_filters { return u64.max_value() >> (64 - spots.size) }

  for spot in spots {
    @with_group(spot.shape, (block, group) => bloom.prefetch(block.filter(group), spot.word))
  }

  var mask: u64 = 0
  for i, spot in spots {
    invariant every j in 0..i {
      if @may_hold(spots[j].shape, spots[j].word) { has_bit(mask, j) }
    }

    @with_group(spot.shape, (block, group) => {
      mask |= u64(bloom.may_have(block.filter(group), spot.word)) << i
    })
  }

  mask
}

// Returns none if it would take long to tell, which it never does in the first layer.
pub fn Layer.quickly_has(self, atlas: Atlas, spot: Spot) -> Bool? {
  var answer: Bool? = false
  @with_group(spot.shape, (block, group) => {
    is_quick = @is_first or not @has_filters or group.size() <= atlas.dials.quick_scan
    answer = if is_quick { @position(block, group, spot.word) is not none } else { none }
  })

  answer
}

pub fn Layer.find(self, atlas: Atlas, arrangement: Arrangement) -> Member? {
  var found: Member? = none
  @with_group(try atlas.find(arrangement), (block, group) => {
    if @position(block, group, arrangement.vehicles) is some(at) {
      found = Member { arrangement, tag: block.tag_at(at) }
    }
  })

  found
}

// Returns the block's members that another layer's filters don't rule out.
pub simd fn Block.suspects(self, atlas: Atlas, other: Layer) -> List<Member> {
  claim every group in @groups { has_suspects(result, atlas, self, group, other) }

  var found = List<Member>()
  for at, group in @groups {
    invariant every i in 0..at { has_suspects(found, atlas, self, @groups[i], other) }

    other.with_group(group.shape, (their_block, theirs) => {
      positions =
        bloom.suspects(their_block.filter(theirs), @words, group.start, group.end, word => word)
      found.append(positions.map(i => @member_of(atlas, group.shape, i)))
    })
  }

  found
}

// Returns what's a move away and is in another layer, with inherited tags, and perhaps repeated.
// That's much quicker than making the next layer. `confirm` is asked about each suspect.
pub fn Layer.neighbors_in(
  self,
  atlas: Atlas,
  other: Layer,
  confirm: pure fn(Arrangement) -> Bool,
) -> List<Member> {
  // It misses nothing that the other layer's filters let through and that's confirmed.
  claim every shape: ShapeId, next: Arrangement {
    if @is_near(atlas, shape) and @may_meet_at(atlas, other, shape, next) and confirm(next) {
      names(result, next)
    }
  }

  targets = @targets(atlas)
  jobs = share_out(atlas, targets)
  confirmed = parallel.map(jobs, job => {
    @next_suspects(atlas, other, job).filter(suspect => confirm(suspect.arrangement))
  })

  proof joining_keeps_names(confirmed)
  prove every target in targets {
    any job in jobs { job.has(target) }
  }

  prove every j in 0..jobs.size {
    every target in jobs[j] {
      every next: Arrangement {
        if @may_meet_at(atlas, other, target.shape, next) and confirm(next) {
          names(confirmed[j], next)
        }
      }
    }
  }

  prove every target in targets {
    every next: Arrangement {
      if @may_meet_at(atlas, other, target.shape, next) and confirm(next) {
        names(confirmed.flat_map(part => part), next)
      }
    }
  }

  confirmed.flatten()
}

simd fn Layer.next_suspects(self, atlas: Atlas, other: Layer, targets: [Target]) -> List<Member> {
  claim every target in targets {
    every next: Arrangement {
      if @may_meet_at(atlas, other, target.shape, next) { names(result, next) }
    }
  }

  var found = List<Member>()
  for done, target in targets {
    invariant every t in 0..done {
      every next: Arrangement {
        if @may_meet_at(atlas, other, targets[t].shape, next) { names(found, next) }
      }
    }

    other.with_group(target.shape, (their_block, theirs) => {
      @add_suspects(
        atlas,
        atlas.shapes[target.shape].inlets,
        their_block.filter(theirs),
        edit found,
      )
    })
  }

  found
}

// Adds what the inlets bring from this layer, unless the filter rules it out.
inline fn Layer.add_suspects(
  self,
  atlas: Atlas,
  inlets: [Inlet],
  filter: [u64],
  edit found: List<Member>,
) {
  claim (old found).is_prefix_of(found)
  claim every inlet in inlets {
    every bin in 0..@bin_count() { @has_followed(atlas, inlet, bin, filter, found) }
  }

  for inlet in inlets {
    for bin in 0..@bin_count() { @follow(atlas, inlet, bin, filter, edit found) }
  }
}

// Does that for one inlet and one bin.
inline fn Layer.follow(
  self,
  atlas: Atlas,
  inlet: Inlet,
  bin: Int,
  filter: [u64],
  edit found: List<Member>,
) {
  claim (old found).is_prefix_of(found)
  claim @has_followed(atlas, inlet, bin, filter, found)

  @arrivals(atlas, inlet, bin, (block, start, end) => {
    block.follow(atlas, inlet, start, end, filter, edit found)
  })
}

// Does that for one range of words.
inline fn Block.follow(
  self,
  atlas: Atlas,
  inlet: Inlet,
  start: Size,
  end: Size,
  filter: [u64],
  edit found: List<Member>,
) {
  claim (old found).is_prefix_of(found)
  claim every at in start..min(end, @words.size) {
    has_followed_word(atlas, inlet, @words[at], filter, found)
  }

  exchange = inlet.swap
  positions = bloom.suspects(filter, @words, start, end, word => exchange.apply(word))
  for done, at in positions {
    invariant (old found).is_prefix_of(found)
    invariant every i in 0..done {
      positions[i] < @words.size
        and has_followed_word(atlas, inlet, @words[positions[i]], filter, found)
    }

    parent = @member_of(atlas, inlet.from, at)
    if atlas.lets_in(inlet, parent.arrangement) {
      found.push(Member { ..parent, arrangement: parent.arrangement.after(inlet.move) })
    }
  }
}

// Returns where a group's word is in its block.
fn Layer.position(self, block: Block, group: Group, word: u64) -> Int? {
  if @has_filters and not bloom.may_have(block.filter(group), word) { return none }

  bin = @bin_of(word)
  words = block.bin_words(group, bin)
  at = if @is_first { words.partition_point(other => other < word) } else { scan(words, word) }
  if words.get(at) == word { block.bin_bounds(group, bin)[0] + at } else { none }
}

simd fn scan(words: [u64], wanted: u64) -> Int {
  for i, word in words {
    if word == wanted { return i }
  }

  words.size
}

inline fn Block.filter(self, group: Group) -> [u64] {
  @filters[group.filter_start..group.filter_end]
}

// The rest of this file states what the claims above mean.

// Every word gets through its group's filter.
spec fn Block.is_filtered(self) -> Bool {
  every group in @groups { has_filter(@filters, @words, group) }
}

spec fn has_filter(filters: [u64], words: [u64], group: Group) -> Bool {
  group.end <= words.size
    and every at in group.start..group.end { passes(filters, group, words[at]) }
}

spec fn passes(filters: [u64], group: Group, word: u64) -> Bool {
  group.filter_start <= group.filter_end <= filters.size
    and bloom.lets_through(filters[group.filter_start..group.filter_end], word)
}

// The layer has a group of this shape, whose filter lets the word through.
spec fn Layer.may_hold(self, shape: ShapeId, word: u64) -> Bool {
  @group_of(shape) is some((block, group)) and passes(block.filters, group, word)
}

spec fn Layer.group_of(self, shape: ShapeId) -> (Block, Group)? {
  place = try try @places.get(shape)
  block = try @blocks.get(place.block)
  (block, try block.groups.get(place.group))
}

spec fn has_suspects(
  found: [Member],
  atlas: Atlas,
  block: Block,
  group: Group,
  other: Layer,
) -> Bool {
  every at in group.start..min(group.end, block.words.size) {
    if other.may_hold(group.shape, block.words[at]) {
      lists(found, atlas, group.shape, block.words[at])
    }
  }
}

spec fn lists(found: [Member], atlas: Atlas, shape: ShapeId, word: u64) -> Bool {
  shape < atlas.shapes.size and any member in found {
    member.arrangement == Arrangement { ..atlas.shapes[shape].outline, vehicles: word }
  }
}

spec fn names(found: [Member], arrangement: Arrangement) -> Bool {
  any member in found { member.arrangement == arrangement }
}

// The inlet's move is fair for this word, and leads to `next`.
spec fn brings(atlas: Atlas, inlet: Inlet, word: u64, next: Arrangement) -> Bool {
  opaque
  shape = atlas.shapes.get(inlet.from) else return false
  before = Arrangement { ..shape.outline, vehicles: word }
  atlas.lets_in(inlet, before) returns _
    and atlas.lets_in(inlet, before)
    and before.after(inlet.move) returns _
    and before.after(inlet.move) == next
}

// One of the shape's inlets brings `next` from this layer, and the other layer may hold it.
spec fn Layer.may_meet_at(
  self,
  atlas: Atlas,
  other: Layer,
  shape: ShapeId,
  next: Arrangement,
) -> Bool {
  opaque
  shape < atlas.shapes.size and any inlet in atlas.shapes[shape].inlets {
    any bin in 0..@bin_count() {
      any word: u64 {
        @sends(atlas, inlet, bin, word)
          and brings(atlas, inlet, word, next)
          and other.may_hold(shape, inlet.swap.apply(word))
      }
    }
  }
}
