// Every site's obstacles, packed into one list.
import ./narrow { NarrowList }
import ./scenario { Degrees, Obstacle }

// An Obstacle in hundredths of a degree.
pub data PackedObstacle {
  from_azimuth: u16 where it <= 36_000,
  to_azimuth: u16 where it <= 36_000,
  elevation: u16 where it <= 9000,
}

pub fn PackedObstacle.new(obstacle: Obstacle) -> PackedObstacle {
  claim result.unpacked() == obstacle

  PackedObstacle {
    from_azimuth: u16(obstacle.from_azimuth.units),
    to_azimuth: u16(obstacle.to_azimuth.units),
    elevation: u16(obstacle.elevation.units),
  }
}

pub inline fn PackedObstacle.unpacked(self) -> Obstacle {
  Obstacle {
    from_azimuth: Degrees.units(@from_azimuth),
    to_azimuth: Degrees.units(@to_azimuth),
    elevation: Degrees.units(@elevation),
  }
}

// Whether these cut a list of this size into runs, in order.
spec fn are_starts(starts: [Int], size: Int) -> Bool {
  every j in 0..starts.size {
    0 <= starts[j] <= size and every i in 0..j { starts[i] <= starts[j] }
  }
}

// A site's obstacles run from its own start to the next site's.
pub type Skylines { obstacles: List<PackedObstacle>, starts: NarrowList }
  claim @starts.size > 0 and are_starts(@starts.items, @obstacles.size)

// Returns the skylines of no sites.
pub fn Skylines.new() -> Skylines { Skylines { obstacles: [], starts: NarrowList(1, 0) } }

pub inline fn Skylines.site_count(self) -> Size { @starts.size - 1 }

pub inline fn Skylines.of_site(self, site: Size) -> [PackedObstacle] {
  @obstacles[@starts.get(site)..@starts.get(site + 1)]
}

// Returns a site's obstacles, in order, out of the first `count`. `owners` has the site of each.
pub spec fn owned_by(
  site: Int,
  obstacles: [PackedObstacle],
  owners: [u32],
  count: Int,
) -> [PackedObstacle] {
  decreases count

  if not 0 < count <= min(obstacles.size, owners.size) { return [] }
  earlier = owned_by(site, obstacles, owners, count - 1)
  if owners[count - 1] == site { earlier + [obstacles[count - 1]] } else { earlier }
}

// Collects obstacles by site. That's quickest if they come in the order of the sites.
pub type SkylineBuilder {
  pub readonly site_count: Size,

  // Those that came in order, and where they start for each site up to the last that has any.
  obstacles: List<PackedObstacle> = [],
  starts: NarrowList = NarrowList(0, 0),

  // The rest, from the first batch that was out of order.
  unsorted: List<PackedObstacle> = [],
  unsorted_owners: List<u32> = [],
}
  claim are_starts(@starts.items, @obstacles.size)
  claim @unsorted_owners.size == @unsorted.size

spec fn SkylineBuilder.start(self, site: Int) -> Int {
  if 0 <= site < @starts.size { @starts.items[site] } else { @obstacles.size }
}

// The obstacles that a site has been given so far.
pub spec fn SkylineBuilder.of_site(self, site: Size) -> [PackedObstacle] {
  @obstacles[@start(site)..@start(site + 1)]
    + owned_by(site, @unsorted, @unsorted_owners, @unsorted.size)
}

pub fn SkylineBuilder.new(site_count: Size) -> SkylineBuilder {
  claim result.site_count == site_count
  claim every site in 0..site_count { result.of_site(site).size == 0 }

  SkylineBuilder { site_count }
}

pub fn SkylineBuilder.is_empty(self) -> Bool { @obstacles.is_empty() and @unsorted.is_empty() }

pub fn SkylineBuilder.reserve(edit self, obstacle_count: Size) {
  claim every site in 0..@site_count { @of_site(site) == (old self).of_site(site) }

  @obstacles.reserve(obstacle_count)
  @starts.reserve(@site_count + 1, largest: obstacle_count)
}

proof fn owned_by_join(
  site: Int,
  a: [PackedObstacle],
  a_owners: [u32],
  b: [PackedObstacle],
  b_owners: [u32],
  count: Int,
) {
  require a_owners.size == a.size, b_owners.size == b.size, 0 <= count <= a.size + b.size
  decreases count
  claim owned_by(site, a + b, a_owners + b_owners, count)
    == owned_by(site, a, a_owners, min(count, a.size)) + owned_by(site, b, b_owners, count - a.size)

  if count > 0 { owned_by_join(site, a, a_owners, b, b_owners, count - 1) }
}

proof fn owned_run(
  site: Int,
  obstacles: [PackedObstacle],
  owners: [u32],
  start: Int,
  end: Int,
  count: Int,
) {
  require 0 <= start <= end <= obstacles.size,
    0 <= count <= obstacles.size,
    owners.size == obstacles.size
  require every i, owner in owners { (owner == site) == (start <= i < end) }
  decreases count
  claim owned_by(site, obstacles, owners, count) == obstacles[min(start, count)..min(end, count)]

  if count > 0 { owned_run(site, obstacles, owners, start, end, count - 1) }
}

// Whether just the first `count` of the owners come before a site.
spec fn come_before(owners: [u32], site: Int, count: Int) -> Bool {
  0 <= count <= owners.size and every i, owner in owners { (owner < site) == (i < count) }
}

// Returns where each site's obstacles start, from site `first` up to the last owner.
inline fn starts_among(owners: [u32], first: Size) -> List<Int> {
  proved require owners.size > 0 and owners.is_sorted() and owners[0] >= first - 1
  claim first + result.size == owners[owners.size - 1] + 1
  claim every n, start in result { come_before(owners, first + n, start) }
  claim are_starts(result, owners.size)

  // A site's start is where the site before it ends.
  var starts = List.filled(Int(owners[owners.size - 1]) + 2 - first, 0)
  for i, owner in owners {
    invariant every n, end in starts {
      end == 0 or (0 < end <= i and owners[end - 1] + 1 == first + n)
    }

    invariant every j in 0..i { starts[owners[j] + 1 - first] > j }

    starts[Int(owner) + 1 - first] = i + 1
  }

  var furthest = 0
  for n, edit start in starts {
    invariant come_before(owners, first + n - 1, furthest)
    invariant are_starts(starts[..n], furthest)

    furthest = max(furthest, start)
    start = furthest
  }

  starts.truncate(starts.size - 1)
  starts
}

// `owners` has the site of each obstacle.
pub fn SkylineBuilder.add(edit self, obstacles: [PackedObstacle], owners: [u32]) {
  require owners.size == obstacles.size
  claim every site in 0..@site_count {
    @of_site(site) == (old self).of_site(site) + owned_by(site, obstacles, owners, owners.size)
  }

  if owners.is_empty() { return }
  spec was = self
  if not @unsorted.is_empty() or owners[0] < @starts.size - 1 or not owners.is_sorted() {
    @unsorted.extend(obstacles)
    @unsorted_owners.extend(owners)
    prove every site in 0..@site_count {
      @of_site(site) == was.of_site(site) + owned_by(site, obstacles, owners, owners.size)
    } by {
      owned_by_join(site, was.unsorted, was.unsorted_owners, obstacles, owners, @unsorted.size)
    }

    return
  }

  @starts.extend(starts_among(owners, first: @starts.size), base: @obstacles.size)
  @obstacles.extend(obstacles)
  spec base = was.obstacles.size
  prove every site in 0..@site_count + 1 { come_before(owners, site, max(@start(site) - base, 0)) }
  prove every site in 0..@site_count {
    @of_site(site) == was.of_site(site) + owned_by(site, obstacles, owners, owners.size)
  } by {
    owned_run(
      site,
      obstacles,
      owners,
      max(@start(site) - base, 0),
      max(@start(site + 1) - base, 0),
      owners.size,
    )
  }
}

pub fn SkylineBuilder.add_to_site(edit self, owner: u32, obstacles: [PackedObstacle]) {
  claim every site in 0..@site_count {
    @of_site(site) == (old self).of_site(site) + if site == owner { obstacles } else { [] }
  }

  owners = List.filled(obstacles.size, owner)
  @add(obstacles, owners)
  prove every site in 0..@site_count {
    owned_by(site, obstacles, owners, owners.size) == if site == owner { obstacles } else { [] }
  } by {
    owned_run(site, obstacles, owners, 0, if site == owner { owners.size } else { 0 }, owners.size)
  }
}

proof fn owned_grows(
  site: Int,
  obstacles: [PackedObstacle],
  owners: [u32],
  fewer: Int,
  count: Int,
) {
  require 0 <= fewer <= count <= obstacles.size, owners.size == obstacles.size
  decreases count
  claim owned_by(site, obstacles, owners, fewer).size
    <= owned_by(site, obstacles, owners, count).size

  if fewer < count { owned_grows(site, obstacles, owners, fewer, count - 1) }
}

// Puts each unsorted obstacle after its site's other obstacles, by a counting sort.
fn Skylines.with_unsorted(self, unsorted: [PackedObstacle], owners: [u32]) -> Skylines {
  require unsorted.size > 0, owners.size == unsorted.size
  claim result.site_count() == @site_count()
  claim every site in 0..@site_count() {
    result.of_site(site) == @of_site(site) + owned_by(site, unsorted, owners, unsorted.size)
  }

  var counts = List.filled(@site_count(), 0)
  for i, owner in owners {
    invariant every site, count in counts { count == owned_by(site, unsorted, owners, i).size }

    counts[owner] += 1
  }

  // Each site's own obstacles are followed by a gap for its unsorted ones.
  var merged = List<PackedObstacle>(), next = List<Int>()
  var starts = NarrowList(counts.size + 1, @obstacles.size + unsorted.size)
  merged.reserve(@obstacles.size + unsorted.size)
  for site, count in counts {
    invariant next.size == site and starts.size == counts.size + 1
    invariant starts.items[site] == merged.size
      and are_starts(starts.items[..site + 1], merged.size)
    invariant every done in 0..site {
      starts.items[done] <= next[done]
        and next[done] + counts[done] == starts.items[done + 1]
        and merged[starts.items[done]..next[done]] == @of_site(done)
    }

    merged.extend(@of_site(site))
    next.push(merged.size)
    merged.grow_by(count, unsorted[0])
    starts.set(site + 1, merged.size)
  }

  spec gaps = next
  for i, owner in owners {
    invariant every site in 0..counts.size {
      next[site] == gaps[site] + owned_by(site, unsorted, owners, i).size
        and next[site] <= starts.items[site + 1]
    }

    invariant every site in 0..counts.size {
      merged[starts.items[site]..next[site]] == @of_site(site) + owned_by(site, unsorted, owners, i)
    }

    proof owned_grows(owner, unsorted, owners, i + 1, unsorted.size)
    merged[next[owner]] = unsorted[i]
    next[owner] += 1
  }

  Skylines { obstacles: merged, starts }
}

pub fn SkylineBuilder.finish(take self) -> Skylines {
  claim result.site_count() == old @site_count
  claim every site in 0..result.site_count() { result.of_site(site) == (old self).of_site(site) }

  @starts.extend(List.filled(@site_count + 1 - @starts.size, @obstacles.size))
  skylines = Skylines { obstacles: take @obstacles, starts: take @starts }
  if @unsorted.is_empty() { skylines } else { skylines.with_unsorted(@unsorted, @unsorted_owners) }
}
