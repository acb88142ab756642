// How large a dish each site needs on each satellite, in four bits where that's enough.
import ./scenario { Meters }
import ./survey { Fit, Route, Survey }

// The position of a dish's size in `Survey.diameters`. The two numbers after those stand for a link
// that's too weak and one that's hidden or barred, so lower is always better. There are only 10,000
// sizes.
pub type Grade = Int where 0 <= it < 1 << 14

pub inline fn weak_grade(survey: Survey) -> Grade { survey.diameters.size }
pub inline fn hidden_grade(survey: Survey) -> Grade { survey.diameters.size + 1 }

pub fn grade_of_size(survey: Survey, diameter: Meters) -> Grade {
  claim if survey.diameters.has(diameter) { survey.diameters.get(result) == diameter }

  survey.diameters.partition_point(size => size < diameter)
}

pub fn grade_of(survey: Survey, fit: Fit) -> Grade {
  match fit {
    :hidden => hidden_grade(survey)
    :too_weak => weak_grade(survey)
    :dish(dish) => grade_of_size(survey, survey.network.dishes[dish].diameter_m)
  }
}

// Whether a grade stands for the smallest dish that works on a route, if the route can be used.
pub spec fn is_grade_of(survey: Survey, route: Route, grade: Int) -> Bool {
  if survey.is_usable(route) {
    any dish in 0..survey.network.dishes.size {
      survey.is_smallest_that_works(route, dish)
        and survey.diameters.get(grade) == survey.network.dishes[dish].diameter_m
    }
  } else {
    grade >= survey.diameters.size
  }
}

pub fn exact_grade(survey: Survey, site: Size, satellite: Size) -> Grade {
  claim if survey.is_barred(site, satellite) {
    result >= survey.diameters.size
  } else {
    is_grade_of(survey, survey.route(site, satellite), result)
  }

  if not survey.allows(site, satellite) { return hidden_grade(survey) }
  grade_of(survey, survey.fit(survey.route(site, satellite)))
}

// A word holds one hexadecimal digit of the grades on a group of eight satellites.
pub const group_size = 8

// Vector code takes up to this many groups at once, so a longer row is filled out to whole bands.
pub const band_groups = 4

// A site's row has a word for each group with their lowest digits, and then any for higher digits.
pub data RowShape { groups: Int where 0 <= it < 1 << 30, digits: Int where 1 <= it <= 4 }

pub fn RowShape.new(survey: Survey) -> RowShape {
  groups = survey.beams.size.ceil_div(group_size)
  RowShape {
    groups: if groups <= band_groups { groups } else { groups.round_up(band_groups) },
    digits: hidden_grade(survey).bit_width().ceil_div(4),
  }
}

pub inline fn RowShape.size(self) -> Size { @groups * @digits }

pub type Grades { pub readonly shape: RowShape, pub readonly words: List<u32> }

// Each site's row has to be set before it's read.
pub fn Grades.new(survey: Survey) -> Grades {
  shape = RowShape(survey)
  Grades { shape, words: List.filled(survey.network.sites.count() * shape.size(), u32(0)) }
}

pub inline fn Grades.set_row(edit self, site: Size, word_at: fn(Size) -> u32) {
  size = @shape.size()
  for i in 0..size { @words[site * size + i] = word_at(i) }
}

pub fn Grades.set(edit self, site: Size, satellite: Size, grade: Grade) {
  (first, shift) = (site * @shape.size() + satellite / group_size, satellite % group_size * 4)
  for digit in 0..@shape.digits {
    edit word = @words[first + digit * @shape.groups]
    word = (word & ~(u32(15) << shift)) | (u32((grade >> (4 * digit)) & 15) << shift)
  }
}

pub inline fn Grades.get(self, site: Size, satellite: Size) -> Grade {
  (first, shift) = (site * @shape.size() + satellite / group_size, satellite % group_size * 4)
  var grade = Int((@words[first] >> shift) & 15)
  for digit in 1..@shape.digits {
    grade |= Int((@words[first + digit * @shape.groups] >> shift) & 15) << (4 * digit)
  }

  grade
}
