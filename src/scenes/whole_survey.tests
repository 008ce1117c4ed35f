// Drawn surveys and steps, which take the server and a `Logbook` through the same changes.
import random
import server/scenarios { kill, start }
import ../main { with_server }
import ../samples { Beach }
import ../sighting { Sighting }
import ./helpers/logbook {
  Logbook, as_sent, beach_body, expect_histories, expect_statistics, tags_in,
}
import ./helpers/replies {
  is_flagged, listed_ids, names, proposals_in, sighting_ids, worklist_page,
}
import ./helpers/requests { admin, correct, move_sightings, restore, set_aside }

with main

// Positions in `reports` are picked by a number, which wraps round.
type Pick = Int where 0 <= it <= 11

type TagNumber = Int where 0 <= it <= 5

type Step =
  | report_more
  | report_pair(TagNumber, TagNumber, Beach)
  | resend(Pick)
  | set_aside(Pick)
  | restore(Pick)
  | restore_any(Pick)
  | correct(Pick)
  | copy_wording(to: Pick, from: Pick)
  | reposition_beach(Beach, Beach)
  | move_sightings(from: Pick, to: Beach)
  | crash

type Steps = List<Step> where it.size <= 14

fn Logbook.take_step(edit self, step: Step, seed: Int) {
  match step {
    :report_more => for one in samples.random_survey(seed).first_items(3) { @report(one) }
    :report_pair(a, b, beach) =>
      @report(samples.seen(0, if a == b { "T{a}" } else { "T{a} T{b}" }, beach: beach))
    :resend(pick) => for one in @wordings_of(@pick(pick).id) { @send(one) }
    :set_aside(pick) => @set_aside(@pick(pick).id)
    :restore(pick) => @restore(@aside.keys().get(pick % max(@aside.size, 1)) else @pick(pick).id)
    :restore_any(pick) => @restore(@pick(pick).id)
    :correct(pick) => for one in samples.random_survey(seed).first_items(1) {
      @correct(@pick(pick).id, as_sent(one))
    }
    :copy_wording(to, from) => for one in @wordings_of(@pick(from).id).reversed() {
      @correct(@pick(to).id, one)
    }
    :reposition_beach(beach, to) => {
      expect admin().put("/beaches/{Int(beach) + 1}", beach_body(beach, to)).status() == 200
      @sites[Int(beach)] = samples.site_of(to)
    }
    :move_sightings(from, to) => _ = @move_sightings(@pick(from).beach_id, Int(to) + 1)
    :crash => {
      kill()
      start([])
    }
  }
}

fn Logbook.pick(self, pick: Pick) -> Sighting { @reports[pick % @reports.size] }

test "after each change, turtles, conflicts and statistics are those of the plain models" (
  seed: Int,
  steps: Steps,
) {
  set_time_limit(5m)
  with_server(() => {
    var book = Logbook.begin()

    // Each run corrects something, sets something aside and tries a move, however few its steps
    // are.
    book.report(samples.seen(0, "T0"))
    for one in samples.random_survey(seed) { book.report(one) }
    opening: List<Step> = [
      :correct((seed / 12).floor_mod(12)),
      :set_aside(seed.floor_mod(12)),
      :move_sightings((seed / 5).floor_mod(12), Beach.all[seed.floor_mod(5)]),
    ]
    for at, step in opening + steps {
      book.take_step(step, seed +% at +% 1)
      accepted = book.accepted()
      expect_histories(accepted)
      expect_statistics(accepted)
      book.expect_sightings()
      book.expect_worklist()
    }

    book.expect_each_tag()
  })
}

test "each proposal that's due is listed, and clears its history when it's sent" (seed: Int) {
  set_time_limit(5m)
  var rng = random.new(seed)
  with_server(() => {
    var book = Logbook.begin()
    for one in samples.slipped_survey(seed) { book.report(one) }

    // Some of the edits are reported and set aside, so that they'd be refused.
    for her in book.flagged() {
      for tried in book.due_proposals(her.sightings).filter(_ => rng.below(4) == 0) {
        book.send(tried.corrected)
        book.set_aside(book.reports[book.reports.size - 1].id)
      }
    }

    book.expect_worklist()
    listed = worklist_page()
    for at, name in names(listed) {
      turtle = admin().get("/turtles/{name}")
      for (id, _, report) in proposals_in(listed, at) {
        corrected = correct(admin(), id, report)
        expect corrected.status() == 200
        for one in book.reports.filter(it => sighting_ids(turtle).has(it.id)) {
          expect not is_flagged(admin().get("/sightings/{one.id}").text_at("tags.0.tag"))
        }

        last = corrected.int_at("corrections.size") - 1
        expect correct(admin(), id, corrected.json_at("corrections.{last}.was")).status() == 200
      }
    }

    expect worklist_page().body == listed.body
  })
}

test "getting past a move's 409 as README.md says loses no nesting, and adds none" (seed: Int) {
  set_time_limit(5m)
  var rng = random.new(seed)
  with_server(() => {
    var book = Logbook.begin()
    for _ in 0..10 {
      book.report(samples.seen(0, "T{rng.below(4)}", beach: Beach.all[rng.below(2)]))
      one = book.pick(Pick(rng.below(12)))
      match rng.below(4) {
        0 | 1 => book.set_aside(one.id)
        2 => book.correct(one.id, Sighting { ..one, shell_cm: 100 })
        else => {}
      }
    }

    nested = tags_in(book.accepted())
    for (copy_id, owner_id, owner_is_set_aside) in book.move_sightings(2, 1) {
      if owner_is_set_aside { book.restore(owner_id) }
      book.set_aside(copy_id)
    }

    counted = listed_ids("is_set_aside=false")
    expect book.move_sightings(2, 1) == []
    expect listed_ids("is_set_aside=false") == counted
    expect listed_ids("is_set_aside=false&beach_id=1") == counted
    expect names(admin().get("/turtles")) == nested
    book.expect_sightings()
  })
}
