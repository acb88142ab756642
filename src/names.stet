// Finds a site by its name. Names that have the same `unicode.name_key` are the same name.
import unicode
import ./sites { Sites }

inline fn mixed(a: u64, b: u64) -> u64 { a.mul_high(b) ^ (a *% b) }

// Setting this bit of each byte makes a capital small.
const case_bits: u64 = 0x2020_2020_2020_2020

// Returns a hash of `bytes[start..end]` that ignores the case of ASCII letters, and whether that's
// all ASCII. At least eight bytes have to follow `start`.
pub inline fn hash_ascii(bytes: [u8], start: Size, end: Size) -> (u32, Bool) {
  // The words overlap where they'd pass the end, so most names take one pass with no branch.
  last = max(end - 8, start)
  mask = u64.max_value() >> (8 * (8 - (end - start).clamp(1, 8)))
  var hash = u64(end - start), seen: u64 = 0, at = start
  loop {
    (a, b) = (bytes.load_le64(min(at, last)) & mask, bytes.load_le64(min(at + 8, last)) & mask)
    (c, d) =
      (bytes.load_le64(min(at + 16, last)) & mask, bytes.load_le64(min(at + 24, last)) & mask)
    seen |= a | b | c | d
    hash = mixed(
      (a | case_bits) ^ 0x9e37_79b9_7f4a_7c15,
      (b | case_bits) ^ 0xc2b2_ae3d_27d4_eb4f ^ hash,
    ) ^ mixed((c | case_bits) ^ 0xd6e8_feb8_6659_fd93, (d | case_bits) ^ 0xa076_1d64_78bd_642f)
    at += 32
    if at >= end { break }
  }

  (u32(mixed(hash, 0xe703_7ed1_a0b4_28db) >> 32), (seen & 0x8080_8080_8080_8080) == 0)
}

// For an ASCII name with no space at either end, this is the same as `hash_ascii`.
pub fn hash(name: Str) -> u32 {
  key = unicode.name_key(name)
  hash_ascii(concat([key, [u8(0); 8]]), 0, key.size).0
}

fn have_same_key(a: [u8], b: [u8]) -> Bool {
  unicode.name_key(a.utf8_lossy()) == unicode.name_key(b.utf8_lossy())
}

// An open hash table, in parts that are filled side by side. A hash's high bits pick its slot. A
// slot has one more than a site's position, and the hash's low bits above that.
pub type NameIndex { slots: List<u32>, slot_bits: Size, site_bits: Size }

const part_count = 4

// Only names that were made to collide would need more.
const max_probes = 500

// Returns none if two sites have the same name, or too many hashes collide.
pub fn NameIndex.new(sites: Sites, hashes: [u32]) -> NameIndex? {
  site_bits = max(hashes.size.bit_width(), 8)
  slot_bits = site_bits + 1
  if slot_bits > 32 { return none }

  var slots = List.filled(1 << slot_bits, u32(0))
  slots.parallel_chunks(slots.size / part_count, (first, edit part) => {
    fill_part(edit part, first, slot_bits, sites, hashes)
  }) catch _ {
    return none
  }

  NameIndex { slots, slot_bits, site_bits }
}

type Collision {}

fn fill_part(edit part: [u32], first: Size, slot_bits: Size, sites: Sites, hashes: [u32]) {
  site_bits = slot_bits - 1
  var ours = [u32(0); 257]
  for start in 0..hashes.size by 256 {
    var count = 0
    for site in start..min(start + 256, hashes.size) {
      ours[count] = u32(site)
      count += Int(u64.wrap(Int(hashes[site] >> (32 - slot_bits)) - first) < u64(part.size))
    }

    for site in ours[..count] { part.prefetch(Int(hashes[site] >> (32 - slot_bits)) - first) }
    for site in ours[..count] {
      (home, tag) = (Int(hashes[site] >> (32 - slot_bits)), hashes[site] <<% site_bits)
      var probe = 0
      while part[(home + probe) & (part.size - 1)] != 0 {
        other = Int(part[(home + probe) & (part.size - 1)] ^ tag) - 1
        is_taken = other < hashes.size
          and hashes[other] == hashes[site]
          and have_same_key(sites.name(other), sites.name(site))
        if is_taken or probe == max_probes { fail Collision {} }
        probe += 1
      }

      part[(home + probe) & (part.size - 1)] = tag | (site + 1)
    }
  }
}

pub inline fn NameIndex.prefetch(self, hash: u32) { @slots.prefetch(hash >> (32 - @slot_bits)) }

pub inline fn NameIndex.find(self, sites: Sites, name: [u8], hash: u32) -> u32? {
  (home, tag) = (Int(hash >> (32 - @slot_bits)), hash <<% @site_bits)
  in_part = @slots.size / part_count - 1
  for probe in 0..=max_probes {
    slot = @slots[(home & ~in_part) | ((home + probe) & in_part)]
    if slot == 0 { return none }
    if (slot ^ tag) >> @site_bits != 0 { continue }

    site = (slot ^ tag) - 1
    if sites.name(site) == name or have_same_key(sites.name(site), name) { return site }
  }

  none
}
