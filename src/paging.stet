// Pages of turtles, in order of name. No turtle is stored, so the database can't make these.
import server/db { Page }
import ./sighting { Tag }

pub type PageSize = Int where 1 <= it <= 10_000

pub fn by_name<T>(
  take items: List<T>,
  after: Tag?,
  limit: PageSize,
  name_of: fn(T) -> Str,
) -> Page<T> {
  if after is some(name) { items.retain(item => name_of(item) > name) }
  items.sort_by(item => name_of(item))
  if items.size <= limit { return Page { items, next: none } }

  items.truncate(limit)
  next = copy name_of(items[limit - 1])
  Page { items, next }
}
