// The tables, as the steps that built them. Once all have run, these rules hold, whichever program
// asks:
// - A sighting can't be deleted, and keeps its id and its reporter. Its wording can only change if
//   its latest correction keeps the one before. That's `report_is_final_unless_was_is_kept`, the
//   last of three versions and the only one in force.
// - An update can only name a biologist as setting a sighting aside, and can't repeat a tag.
// - Only a biologist can be named as making a correction, and it can't be changed or deleted.
// - No wording has two owners, and a first wording is never given up. An insert or an update that
//   would take another's is skipped.
// - A row in the index of tags can't be changed or deleted.
// - Account 1 has no stored token, and no other account is recorded as issuing a biologist's.
import server/db
import server/db_rules

pub type Migrations {}

// At startup the server runs any of these that it hasn't run before. To change a table, add a step
// at the end, and never edit one that has run.
pub Migrations is db.Schema {
  steps = [
    // Another app has another id, so neither starts on the other's database.
    db.app_id("cdad77b64618adb1"),
    db.step(
      "create_account",
      """
        create table account (
          id bigserial primary key,
          name text not null unique,
          role text not null check (role in ('volunteer', 'biologist')),
          token_hash bytea unique);
        insert into account (name, role) values ('admin', 'biologist')
        """,
    ),
    db.step(
      "create_beach",
      """
        create table beach (
          id bigserial primary key,
          name text not null unique,
          coast text not null check (coast in ('caribbean', 'pacific')),
          latitude numeric(8, 6) not null check (latitude between -90 and 90),
          longitude numeric(9, 6) not null check (longitude between -180 and 180))
        """,
    ),
    db.step(
      "create_sighting",
      """
        create table sighting (
          id bigserial primary key,
          beach_id bigint not null references beach,
          nested_on date not null,
          shell_cm numeric(4, 1) check (shell_cm > 0 and shell_cm <= 300),
          tags text[] not null check (cardinality(tags) >= 1),
          flippers text[] not null check (cardinality(flippers) = cardinality(tags)),
          reported_by bigint not null references account);
        create unique index reported_once
          on sighting (beach_id, nested_on, tags, flippers, coalesce(shell_cm, 0))
        """,
    ),
    db.step(
      "add_set_aside",
      """
        alter table sighting
          add set_aside_by bigint references account,
          add set_aside_at timestamptz,
          add set_aside_reason text,
          add check (num_nulls(set_aside_by, set_aside_at, set_aside_reason) in (0, 3))
        """,
    ),

    // With a GIN index on `tags` instead, Postgres guesses that each tag is in a fixed share of all
    // the sightings, and so plans a turtle's lookup badly once there are many.
    db.step(
      "create_tag_index",
      """
        create table tag_index (
          tag text not null,
          sighting_id bigint not null references sighting,
          primary key (tag, sighting_id));
        create function index_tags() returns trigger language plpgsql as $$
          begin
            insert into tag_index select unnest(new.tags), new.id;
            return null;
          end $$;
        create trigger index_tags after insert on sighting
          for each row execute function index_tags()
        """,
    ),

    // A sighting can be set aside, corrected or moved, but it's never deleted.
    db_rules.on_delete("sighting_is_kept", "sighting", "false"),

    // This is dropped below, and `report_is_final_unless_was_is_kept` is in force instead.
    db_rules.on_update(
      "report_is_final",
      "sighting",
      """
        (new.id, new.beach_id, new.nested_on, new.shell_cm, new.tags, new.flippers, new.reported_by)
          is not distinct from
          (old.id, old.beach_id, old.nested_on, old.shell_cm, old.tags, old.flippers, old.reported_by)
        """,
    ),
    db_rules.on_update(
      "biologist_sets_aside",
      "sighting",
      """
        new.set_aside_by is null
          or exists (select 1 from account where id = new.set_aside_by and role = 'biologist')
        """,
    ),

    // Without its row here, one turtle's history would lose a link that the statistics still had.
    db_rules.on_delete("indexed_tag_is_kept", "tag_index", "false"),
    db_rules.on_update("indexed_tag_is_final", "tag_index", "false"),

    // A build without this step lets any biologist take a biologist's token, so it mustn't start.
    db.step(
      "admin_has_no_token",
      """
        update account set token_hash = null where id = 1;
        alter table account add constraint admin_has_no_token check (id <> 1 or token_hash is null)
        """,
    ).block_rollback(),

    // A token from before this step has no issuer.
    db.step(
      "add_token_issuer",
      """
        alter table account
          add token_issued_by bigint references account,
          add check (token_issued_by is null or token_hash is not null),
          add check (token_issued_by is null or token_issued_by = 1 or role = 'volunteer')
        """,
    ),

    // One key covers first wordings and present ones, so that requests can't race to share one. A
    // report of a wording that's owned is skipped. Two wordings with no length count as equal.
    db.step(
      "create_wording_owner",
      """
        create type wording as (
          beach_id bigint, nested_on date, shell_cm numeric(4, 1), tags text[], flippers text[]);
        create function wording_of(seen sighting) returns wording language sql immutable as $$
          select row(seen.beach_id, seen.nested_on, seen.shell_cm, seen.tags, seen.flippers)::wording
          $$;
        create table wording_owner (
          wording wording not null,
          sighting_id bigint not null,
          is_first boolean not null);
        create function own_first_wording() returns trigger language plpgsql as $$
          begin
            insert into wording_owner values (wording_of(new), new.id, true) on conflict do nothing;
            if not found then return null; end if;
            return new;
          end $$;
        create trigger own_first_wording before insert on sighting
          for each row execute function own_first_wording();
        insert into wording_owner select wording_of(sighting), id, true from sighting;
        alter table wording_owner
          add primary key (wording),
          add foreign key (sighting_id) references sighting deferrable initially deferred
        """,
    ),
    db_rules.on_update("wording_owner_is_final", "wording_owner", "false"),
    db_rules.on_delete("first_wording_is_kept", "wording_owner", "not old.is_first"),

    // A sighting's row has its present wording, and `was` is the one before this correction.
    db.step(
      "create_correction",
      """
        create table correction (
          id bigserial primary key,
          sighting_id bigint not null references sighting,
          corrected_by bigint not null references account,
          corrected_at timestamptz not null,
          reason text not null,
          was wording not null);
        create index corrections_in_order on correction (sighting_id, id)
        """,
    ),
    db_rules.on_delete("correction_is_kept", "correction", "false"),
    db_rules.on_update("correction_is_final", "correction", "false"),
    db_rules.on_insert(
      "biologist_corrects",
      "correction",
      "exists (select 1 from account where id = new.corrected_by and role = 'biologist')",
    ),

    // A change to a wording that another sighting owns is skipped. The new wording is taken before
    // the old is given up, or this could deadlock with a batch that has both.
    db.step(
      "follow_new_wording",
      """
        create function follow_new_wording() returns trigger language plpgsql as $$
          begin
            insert into wording_owner values (wording_of(new), new.id, false) on conflict do nothing;
            perform from wording_owner where wording = wording_of(new) and sighting_id = new.id;
            if not found then return null; end if;
            delete from wording_owner where wording = wording_of(old) and not is_first;
            insert into tag_index select unnest(new.tags), new.id on conflict do nothing;
            return new;
          end $$;
        create trigger follow_new_wording before update on sighting
          for each row when (wording_of(new) <> wording_of(old))
          execute function follow_new_wording()
        """,
    ),

    // This let a wording be corrected. It's dropped below too, since its lookup could be slow.
    db_rules.on_update(
      "report_is_final_unless_corrected",
      "sighting",
      """
        (new.id, new.reported_by) = (old.id, old.reported_by)
          and ((new.beach_id, new.nested_on, new.shell_cm, new.tags, new.flippers)
              is not distinct from (old.beach_id, old.nested_on, old.shell_cm, old.tags, old.flippers)
            or (select was from correction where sighting_id = old.id order by id desc limit 1)
              = (old.beach_id, old.nested_on, old.shell_cm, old.tags, old.flippers)::wording)
        """,
    ),

    // A build without this step would follow the tags that a sighting no longer has.
    db_rules.drop("report_is_final").block_rollback(),

    // The index of tags refuses this in a new sighting, but not in a corrected one.
    db_rules.on_update(
      "no_tag_twice",
      "sighting",
      "cardinality(new.tags) = (select count(distinct tag) from unnest(new.tags) tag)",
    ),

    // This is the version in force. A wording can only change if the latest correction keeps the
    // one that it replaces. Only `corrections_in_order` can serve the lookup. Without `offset 0`,
    // Postgres may walk back through every sighting's corrections to find the latest.
    db_rules.on_update(
      "report_is_final_unless_was_is_kept",
      "sighting",
      """
        (new.id, new.reported_by) = (old.id, old.reported_by)
          and ((new.beach_id, new.nested_on, new.shell_cm, new.tags, new.flippers)
              is not distinct from (old.beach_id, old.nested_on, old.shell_cm, old.tags, old.flippers)
            or (select own.was
                from (select id, was from correction where sighting_id = old.id offset 0) own
                order by own.id desc limit 1)
              = (old.beach_id, old.nested_on, old.shell_cm, old.tags, old.flippers)::wording)
        """,
    ),
    db_rules.drop("report_is_final_unless_corrected"),

    // A move gives each sighting one. If Postgres went by the few that were corrected before, it
    // would scan the table for each sighting on a page.
    db.step(
      "expect_few_corrections_each",
      "alter table correction alter sighting_id set (n_distinct = -1)",
    ),
  ]
}
