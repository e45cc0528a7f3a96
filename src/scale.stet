// How the real days of a season turn into days of service.
import ./service_rules { prorated }

pub type SeasonDays = u16 where 1 <= it <= 366

// Each `length` real days earn `counts_as` days of service. By default, a day earns a day.
pub data Scale { length: SeasonDays = 1, counts_as: SeasonDays = 1 } where length <= counts_as

pub spec fn Scale.earned_by(self, days: Int) -> Int { prorated(days, @counts_as, @length) }

// The service that a season's days earn in all, to the nearest day, with a half going up.
pub fn Scale.service_for(self, days: Size) -> Size {
  claim result == @earned_by(days)

  // Scaling never costs him a day, and the whole season earns just what it counts as.
  claim result >= days
  claim if days <= @length { result <= @counts_as }
  claim if days == @length { result == @counts_as }

  (2 * days * @counts_as + @length) / (2 * @length)
}

// The fewest days that earn this much service, or more.
pub fn Scale.days_to_earn(self, service: Size) -> Size {
  require service >= 1

  claim result >= 1 and @earned_by(result - 1) < service <= @earned_by(result)

  ((2 * service - 1) * @length).ceil_div(2 * @counts_as)
}
