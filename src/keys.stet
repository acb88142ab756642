// The keys that sites compete by for a move to another satellite. The lowest wins.
//
// From its high bits down, a key has how many centimeters the site's dish would grow, the site's
// position in its span, and a hint at its bandwidth in whatever bits are left.
import ./grades
import ./survey { Survey }

// A span is as many sites as a key can tell apart.
pub const span_bits = 16
pub const last_in_span = 0xffff

pub data KeyLayout {
  sizes: List<i32>,  // By grade, how far it's above the smallest dish, in the growth's bits.
  first_sizes: [i32; 16],
  no_mover: i32,  // A link that can't be used has a size that gives at least this key.

  // A site needs more bandwidth than its hint times 2 ^ `hint_shift`.
  hints: List<u8>,
  hint_bits: Int where 0 <= it < 16,
  hint_shift: Int where 0 <= it < 63,
}

pub fn KeyLayout.new(survey: Survey) -> KeyLayout {
  smallest = survey.diameters.first() else 0
  range = ((survey.diameters.last() else 0) - smallest).units
  unusable = 2 * range + 1
  growth_shift = 31 - unusable.bit_width()
  var sizes = survey.diameters.map(size => i32((size - smallest).units << growth_shift))
  sizes.grow_to(max(grades.hidden_grade(survey) + 1, 16), i32(unusable << growth_shift))
  var first_sizes = [i32(0); 16]
  first_sizes.copy_from(sizes[..16])

  (sites, hint_bits) = (survey.network.sites, growth_shift - span_bits)
  hint_shift = (sites.least_bandwidth else 1).bit_width() - 1
  most_steps = min(1 << hint_bits, 256)
  KeyLayout {
    sizes,
    first_sizes,
    no_mover: i32((range + 1) << growth_shift),
    hints: List.filled_by(
      sites.count(),
      site => u8(min(sites.bandwidth(site) >> hint_shift, most_steps) - 1),
    ),
    hint_bits,
    hint_shift,
  }
}

// Returns the bits of a site's keys that are below the growth.
pub inline fn KeyLayout.low_bits(self, site: Size) -> i32 {
  i32((site & last_in_span) << @hint_bits) | @hints[site]
}

pub inline fn KeyLayout.position_in(self, key: i32) -> Size {
  Int(key >> @hint_bits) & last_in_span
}

// Returns a key with a span's number in place of the position in it, to compare spans by.
pub inline fn KeyLayout.for_span(self, key: i32, span: Size) -> i32 {
  (key & ~i32(last_in_span << @hint_bits)) | i32((span & last_in_span) << @hint_bits)
}
