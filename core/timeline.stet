// The states that a player has applied, by age, which is 0 for the newest. Only two are whole: the
// newest, and the *base*, which the last update started from. Flipping rows leads to the others.

import ./decode { Patch }
import ./flips { list_leads_between }
import ./format { Reading }
import ./header
import ./pages { RowMask, block_pages, page_size, row_size }
import ./ring { Depth, Tick }
import ./row_log { RowLog }

// For each age, `log` has the XOR of that state and the one before it, so it leads either way. If
// `knows_stale`, `stale` has each row in which the two whole states differ. Those are padded to
// whole pages.
//
// A player who gets nothing but full states has no use for a base. `base_unused` counts the states
// since it was last needed, and when that passes the depth, `base_age` becomes none.
//
// For proofs, `worlds` has every state whole and padded. `is_sound` ties those to what's stored.
pub type Timeline {
  pub readonly world_size: Size,
  size: Size,
  ticks: List<Tick>,
  log: RowLog,
  newest: List<u8>,
  base: List<u8>,
  base_age: Size?,
  base_unused: Size,
  stale: List<RowMask>,
  knows_stale: Bool,
  patches: List<Patch>,
  pub readonly worlds: ProofOnly<List<List<u8>>> = proof_only([]),
} where size <= ticks.size, world_size <= newest.size

pub fn Timeline.new(world_size: Size, depth: Depth) -> Timeline {
  claim result.is_sound() and result.held().is_empty()
  claim result.world_size == world_size and result.depth() == depth

  padded_size = pages.count_for(world_size) * page_size
  Timeline {
    world_size,
    size: 0,
    ticks: List<Tick>.filled(depth, 0),
    log: RowLog.new(world_size, depth),
    newest: List.filled(padded_size, u8(0)),
    base: List.filled(padded_size, u8(0)),
    base_age: none,
    base_unused: 0,
    stale: List.filled(pages.blocks_for(world_size) * block_pages, u32(0)),
    knows_stale: false,
    patches: decode.new_patches(world_size),
  }
}

// The ticks that are held, newest first.
pub fn Timeline.held(self) -> [Tick] { @ticks[..@size] }

pub fn Timeline.world(self) -> [u8] { @newest[..@world_size] }

pub spec fn Timeline.depth(self) -> Int { @ticks.size }

// Each of `worlds` can be reached from what's stored.
pub spec fn Timeline.is_sound(self) -> Bool {
  @has_worlds(0) and @worlds.size == @size and @shows_newest()
}

// The same, while the world is one that's being tried out, with a list of flips of its own.
pub spec fn Timeline.is_trying(self) -> Bool {
  @has_worlds(1)
    and @worlds.size == @size
    and @log.lists.size > 0
    and (@size == 0 or list_leads_between(@log.lists[0], @worlds[0], @newest))
    and (@base_unused == 0 or not @knows_stale)
}

spec fn Timeline.shows_newest(self) -> Bool {
  if @worlds.is_empty() {
    every i in 0..@newest.size { @newest[i] == 0 }
  } else {
    @newest == @worlds[0]
  }
}

// The log's lists lead from each of `worlds` to the next, once `extra` of them are left out.
spec fn Timeline.has_worlds(self, extra: Size) -> Bool {
  @has_sizes()
    and (every age in 0..@worlds.size { @worlds[age].size == @newest.size })
    and are_linked(@worlds, @log.lists, extra)
    and (if @base_age is some(age) { age < @worlds.size and @base == @worlds[age] })
    and if @knows_stale {
      @base_age is not none and pages.cover_differences(@stale, @base, @newest)
    }
}

spec fn are_linked(worlds: [List<u8>], lists: [List<List<u8>>], extra: Size) -> Bool {
  worlds.size - 1 + extra <= lists.size and every age in 0..worlds.size - 1 {
    list_leads_between(lists[age + extra], worlds[age + 1], worlds[age])
  }
}

spec fn Timeline.has_sizes(self) -> Bool {
  page_count = pages.count_for(@world_size)
  @log.is_whole()
    and @log.is_for(@world_size)
    and 2 <= @ticks.size
    and @ticks.size == @log.max_lists
    and @newest.size == page_count * page_size
    and @base.size == @newest.size
    and @patches.size == min(32 * page_count, pages.block_rows)
    and @stale.size == pages.blocks_for(@world_size) * block_pages
    and every page in page_count..@stale.size { @stale[page] == 0 }
}

// Changes the world to what an update makes of the state of age `since`, or of zeros if that's
// none. Returns false if the update is malformed. Either `keep` or `take_back` has to come next.
pub fn Timeline.try_out(edit self, update: [u8], since: Size?) -> Bool {
  spec reading = Reading { update, world_size: old @world_size }
  proved require @is_sound(), update.size >= header.size, (since else -1) < @size
  claim never panics
  claim terminates
  claim @is_trying() and result == reading.is_well_formed()
  claim every i in 0..@world_size {
    @world()[i] == reading.byte(i, if since is some(age) { @worlds[age][i] } else { 0 })
  }

  age = since else {
    @knows_stale = false
    return decode.apply_full(update, @world_size, @size > 0, edit @newest, edit @log)
  }

  @move_base_to(age)
  @base_unused = 0
  if not @knows_stale { find_stale(@base, @newest, edit @stale) }
  @knows_stale = true
  decode.apply_since(
    update,
    @world_size,
    @base,
    edit @stale,
    edit @patches,
    edit @newest,
    edit @log,
  )
}

pub fn Timeline.take_back(edit self) {
  proved require @is_trying()
  claim never panics
  claim terminates
  claim @is_sound()

  @knows_stale = false
  if @size == 0 {
    @newest.fill(0)
  } else {
    // The flips that led to this world lead back from it too.
    proof flips.list_leads_back(@log.lists[0], @worlds[0], @newest)
    flips.flip(@log, 0, edit @newest, proof_only(@worlds[0]))
  }

  @log.drop_newest_list()
}

// Adds the state that was tried out, in place of the oldest if there's no more room.
pub fn Timeline.keep(edit self, tick: Tick) {
  proved require @is_trying()
  claim never panics
  claim terminates
  claim @is_sound() and @depth() == (old self).depth()
  claim @held() == [tick] + (old self).held()[..min(old @size, @depth() - 1)]
  claim every age in 1..@size { @worlds[age] == (old @worlds)[age - 1] }

  @worlds = proof_only([@newest] + @worlds)
  if @base_unused > @ticks.size { @base_age = none }
  if @base_age is some(age) {
    // If the base was the state that's dropped, it moves to the next.
    @base_age = age + 1
    @move_base_to(min(age + 1, @ticks.size - 1))
    @base_unused += 1
  }

  @size = min(@size + 1, @ticks.size)
  @worlds = proof_only(@worlds[..@size])
  @ticks.rotate_right(1)
  @ticks[0] = tick
}

// A player's starting point usually moves forward by one state on each tick.
fn Timeline.move_base_to(edit self, age: Size) {
  proved require @has_worlds(0),
    @shows_newest(),
    age < @worlds.size,
    @worlds.size <= @ticks.size + 1
  claim never panics
  claim terminates
  claim @has_worlds(0) and @base_age == age

  var at = @base_age else {
    @base.copy_from(@newest)
    0
  }

  while at != age {
    decreases max(at, age) - min(at, age)
    invariant at < @worlds.size and @base == @worlds[at]
    invariant if @knows_stale {
      pages.cover_differences(@stale, @base, @newest)
    } else {
      @stale == old @stale
    }

    next: Size = if at < age { at + 1 } else { at - 1 }
    step = min(at, next)
    proof flips.list_leads_back(@log.lists[step], @worlds[step + 1], @worlds[step])
    if @knows_stale {
      flips.flip_and_compare(
        @log,
        step,
        edit @base,
        @newest,
        edit @stale,
        proof_only(@worlds[next]),
      )
    } else {
      flips.flip(@log, step, edit @base, proof_only(@worlds[next]))
    }

    at = next
  }

  @base_age = age
}

simd fn find_stale(base: [u8], newest: [u8], edit stale: [RowMask]) {
  proved require pages.cover_differences(stale, base, base), newest.size == base.size
  claim never panics
  claim pages.cover_differences(stale, base, newest)

  for number in 0..base.size / page_size {
    (before, after) = (base.chunk(number, page_size), newest.chunk(number, page_size))
    stale[number] = pages.differing_rows(before, after)
  }
}
