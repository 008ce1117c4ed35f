// The routes that look sightings up.
import error
import server/db { Page }
import server/http
import server/owned
import server/verbs { Verbs }
import ./access { Login, Member }
import ./query { SightingsQuery }
import ./sighting { parse_tag }
import ./sighting_rows { SightingRow, SightingView, with_corrections }

pub fn add_routes(edit router: http.Router<Login>) {
  router.read("GET /sightings", list_sightings)
  router.read("GET /sightings/:id", show_sighting)
}

fn list_sightings(
  caller: Member,
  filter: SightingsQuery,
  paging: owned.Wanted<100>,
) -> Page<SightingView> {
  var rows = with_corrections(caller)
  if filter.beach_id is some(beach_id) { rows = rows.where("beach_id = {beach_id}") }
  if filter.is_set_aside is some(wanted) {
    rows = rows.where("(set_aside_at is not null) = {wanted}")
  }

  if filter.tag is some(written) {
    tag = error.check_field("tag", parse_tag(written), "isn't a tag")
    rows = rows.where("""
      id in (select sighting_id from {access.tag_index(caller)} where tag = {tag})
        and {tag} = any(tags)
      """)
  }

  page = db.page<SightingRow>(rows, "id", paging.page())
  Page { items: page.items.map(found => found.view()), next: page.next }
}

fn show_sighting(caller: Member, id: Int) -> SightingView {
  error.found(db.find<SightingRow>(with_corrections(caller), id)).view()
}
