// The pool's tables, which are the same for every policy.
pub module

import json { Json }
import ./damage { Years }
import ./money { Amount, Percent, fraction }
import ./policy { Coverage }

// How much is allowed for an item that was in the basement. `up_to` is for each item.
pub type BasementRule = covered | up_to(Amount) | excluded

pub data Category {
  coverage: Coverage,
  wear_percent_per_year: Percent,
  max_wear_percent: Percent,
  in_basement: BasementRule,
}

// The most that's allowed for all the items in some categories. One limit is nested in another if
// the other lists all of its categories.
pub data Limit { name: Text, amount: Amount, categories: Set<Text> }

pub data Tables is Json {
  insurance_to_value_percent: Percent,  // How much of a building's value has to be insured.
  max_building_limit: Amount? = none,   // The most building insurance that the pool sells.
  holdback_waived_up_to: Amount = 0,    // The most wear on one item that's paid at once.
  categories: Map<Text, Category>,
  limits: List<Limit> = [],
}

pub type Flaw =
  | unknown_category(limit: Text, category: Text)
  | mixed_coverages(limit: Text)
  | not_nested(limit: Text, other: Text)
  | no_categories(limit: Text)  // Only from `read_tables`. To `settle`, it's a limit on nothing.

Flaw is Shown {
  fn text(self) -> Text {
    match self {
      :unknown_category(limit, category) =>
        "the limit \"{limit}\" lists \"{category}\", which isn't a category"
      :mixed_coverages(limit) => "the limit \"{limit}\" has both building and contents categories"
      :not_nested(limit, other) =>
        "the limits \"{limit}\" and \"{other}\" share a category, but neither is inside the other"
      :no_categories(limit) => "the limit \"{limit}\" has no categories"
    }
  }
}

// An unknown field is refused, since a misspelled rule would otherwise be ignored.
pub fn read_tables(source: [u8]) -> Tables fails json.Error | Flaw {
  // Every limit has something to limit.
  claim if succeeds {
    every limit in result.limits { limit.categories.size > 0 }
  }

  tables = json.decode_strict<Tables>(source)
  if tables.limits.first_where(limit => limit.categories.is_empty()) is some(empty) {
    fail Flaw.no_categories(empty.name)
  }

  tables.check_limits()
  tables
}

// Limits have to nest, in each other and in one coverage. If they only overlapped, the payment
// would depend on which was applied first.
pub fn Tables.check_limits(self) fails Flaw {
  claim succeeds == @has_sound_limits()

  for at, limit in @limits {
    invariant every done in @limits[..at] {
      @is_all_in(done, :building) or @is_all_in(done, :contents)
    }

    var coverages = Set<Coverage>()
    for name in limit.categories {
      invariant every done in limit.categories {
        _rest.has(done) or (@categories.get(done) is some(its) and coverages.has(its.coverage))
      }

      category = @categories.get(name) else fail Flaw.unknown_category(limit.name, name)
      coverages.add(category.coverage)
    }

    if coverages.size > 1 { fail Flaw.mixed_coverages(limit.name) }
    prove not (coverages.has(:building) and coverages.has(:contents))
    prove @is_all_in(limit, :building) or @is_all_in(limit, :contents)
    if @limits[at + 1..].first_where(other => limit.crosses(other)) is some(other) {
      fail Flaw.not_nested(limit.name, other.name)
    }
  }
}

// Each limit lists known categories from one coverage, and any two limits are nested or apart.
pub spec fn Tables.has_sound_limits(self) -> Bool {
  every limit in @limits {
    (@is_all_in(limit, :building) or @is_all_in(limit, :contents)) and every other in @limits {
      limit.is_inside(other) or other.is_inside(limit) or limit.is_apart_from(other)
    }
  }
}

pub spec fn Tables.is_all_in(self, limit: Limit, coverage: Coverage) -> Bool {
  every name in limit.categories {
    @categories.get(name) is some(category) and category.coverage == coverage
  }
}

pub spec fn Limit.is_inside(self, other: Limit) -> Bool {
  every name in @categories { other.categories.has(name) }
}

pub spec fn Limit.is_apart_from(self, other: Limit) -> Bool {
  every name in @categories { not other.categories.has(name) }
}

fn Limit.crosses(self, other: Limit) -> Bool {
  claim result == not (@is_inside(other) or other.is_inside(self) or @is_apart_from(other))

  @categories.has_any(other.categories)
    and not @categories.has_all(other.categories)
    and not other.categories.has_all(@categories)
}

// An inner limit has to be applied first. Otherwise money that it disallows would use up room under
// the outer one, at the expense of other items.
pub fn Tables.limits_innermost_first(self) -> List<Limit> {
  claim is_permutation(result, @limits)
  claim if @has_sound_limits() { is_innermost_first(result) }

  sorted = @limits.sorted_by(limit => limit.categories.size)
  prove every later in 0..sorted.size, at in 0..=later {
    if sorted[later].is_inside(sorted[at]) { sorted[at].is_inside(sorted[later]) }
  } by {
    same_size_is_same(sorted[later], sorted[at])
  }

  sorted
}

pub spec fn is_innermost_first(limits: [Limit]) -> Bool {
  every later in 0..limits.size, at in 0..=later {
    limits[at].is_inside(limits[later]) or limits[at].is_apart_from(limits[later])
  }
}

// A limit that's inside another, and no smaller, has the same categories.
proof fn same_size_is_same(inner: Limit, outer: Limit) {
  require inner.is_inside(outer) and inner.categories.size >= outer.categories.size
  claim outer.is_inside(inner)

  pigeonhole(inner.categories.keys(), name => name, outer.categories.keys())
}

// Wear grows evenly with age, until it reaches the category's maximum.
pub fn Category.wear(self, cost: Amount, age: Years) -> Amount {
  claim result <= cost

  // Hundredths of a year, times hundredths of a percent, are millionths.
  by_age = i128(age.units) * i128(@wear_percent_per_year.units)
  millionths = min(by_age, i128(@max_wear_percent.units) * 100)
  fraction(cost, Int(millionths), 1_000_000)
}

// How much of an item's wear at replacement cost is only paid once it's finished. Small wear is
// waived, so it's paid at once, and kept whatever is spent.
internal fn Tables.holdback(self, wear: Amount) -> Amount {
  if wear <= @holdback_waived_up_to { 0 } else { wear }
}

// A building whose limit is below this is underinsured. Nobody has to buy more than the pool sells.
pub fn Tables.required_insurance(self, building_value: Amount) -> Amount {
  by_value = fraction(building_value, @insurance_to_value_percent.units, 100_00)
  min(by_value, @max_building_limit else by_value)
}
