// How many adults a group of children needs.

// How many children one adult may supervise.
pub type Ratio = Int where 1 <= it <= 40

// Every Ratio divides this, so a child's share of an adult is a whole number of parts.
const parts_per_adult = 5_342_931_457_063_200

// A band applies from this age until the next band's.
pub data Band { from_months: Size, ratio: Ratio }

pub type MixedAges =
  | strictest  // The strictest ratio of any child there, normally the youngest's, applies to all.
  | majority   // The ratio that the most children have applies to all. In a tie, the stricter does.
  | weighted   // Each child takes a share of an adult, and the total is rounded up.

pub data Ratios { mixed_ages: MixedAges, bands: List<Band> } where covers_every_age(bands)

pub fn covers_every_age(bands: [Band]) -> Bool {
  bands.size > 0
    and bands[0].from_months == 0
    and every i in 1..bands.size { bands[i - 1].from_months < bands[i].from_months }
}

// A child gets the oldest band that they have reached, or the strictest ratio if their age isn't
// known.
pub spec fn Ratios.assigns(self, ratio: Ratio, months: Size?) -> Bool {
  any band in @bands {
    ratio == band.ratio and match months {
      some(age) => band.from_months <= age and every other in @bands {
        other.from_months <= band.from_months or age < other.from_months
      }
      none => every other in @bands { ratio <= other.ratio }
    }
  }
}

pub fn Ratios.at_age(self, months: Size?) -> Ratio {
  claim @assigns(result, months)

  band = match months {
    some(age) => @bands.last_where(band => band.from_months <= age)
    none => @bands.min_by(band => band.ratio)
  }

  band?.ratio else panic("the first band starts at birth")
}

// That many adults are enough, and one fewer wouldn't be. `children` has each child's own ratio.
pub spec fn is_just_enough(adults: Int, rule: MixedAges, children: [Ratio]) -> Bool {
  if children.is_empty() { return adults == 0 }
  adults > 0 and match rule {
    :strictest => children.all(ratio => adults * ratio >= children.size)
      and children.any(ratio => (adults - 1) * ratio < children.size)
    :majority => any ratio in children {
      prevails(ratio, children) and (adults - 1) * ratio < children.size <= adults * ratio
    }
    :weighted => (adults - 1) * parts_per_adult
      < children.sum(ratio => share_of_adult(ratio))
      <= adults * parts_per_adult
  }
}

pub fn adults_needed(rule: MixedAges, children: [Ratio]) -> Size {
  claim is_just_enough(result, rule, children)

  // Whatever the rule, children are never left alone, and an empty room needs nobody.
  claim (result == 0) == children.is_empty()

  if children.is_empty() { return 0 }
  match rule {
    :strictest => by_strictest(children)
    :majority => by_majority(children)
    :weighted => by_weight(children)
  }
}

// No other ratio has more of the children, and no stricter one has as many.
spec fn prevails(ratio: Ratio, children: [Ratio]) -> Bool {
  every other in children {
    children.count_of(other) < children.count_of(ratio)
      or (children.count_of(other) == children.count_of(ratio) and ratio <= other)
  }
}

// However ties fall, a ratio that more than half of the children have is never exceeded. This
// follows from `is_just_enough`, but doesn't mention `prevails`, so it would catch a slip that was
// made both there and in `by_majority`.
pub proof fn a_clear_majority_keeps_its_ratio(adults: Int, children: [Ratio], ratio: Ratio) {
  require is_just_enough(adults, :majority, children)
  require 2 * children.count_of(ratio) > children.size

  claim adults * ratio >= children.size

  prove every other in children {
    other == ratio or children.count_of(other) + children.count_of(ratio) <= children.size
  }
}

fn by_strictest(children: [Ratio]) -> Size {
  require children.size > 0

  children.size.ceil_div(children.min() else panic("there is a child"))
}

fn by_majority(children: [Ratio]) -> Size {
  require children.size > 0
  claim is_just_enough(result, :majority, children)

  commonest = Set.of(children)
      .keys()
      .min_by(ratio => (-children.count(other => other == ratio), ratio))
    else panic("there is a child")
  prove every other in children { children.count(r => r == other) == children.count_of(other) }
  prove prevails(commonest, children)
  children.size.ceil_div(commonest)
}

fn by_weight(children: [Ratio]) -> Size {
  var total: i128 = 0
  for ratio in children { total += share_of_adult(ratio) }
  Int((total + parts_per_adult - 1) / parts_per_adult)
}

fn share_of_adult(ratio: Ratio) -> Int {
  claim result * ratio == parts_per_adult

  parts_per_adult / ratio
}
