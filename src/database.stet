// The tables, and the rules that the database keeps whichever route or program writes to it.
//
// The steps below are a history. Besides the tables' own keys and checks, these are the rules that
// are in force after the last one, each by the name of its step. Keep this list up to date.
//
// The ledger
// - stock_adds_up: a van's stock is the sum of its movements.
// - movement_is_never_changed and movement_is_never_erased.
//
// Jobs
// - job_parts_add_up: a job's parts are what was fitted less what was taken out.
// - ended_job_is_final, job_is_never_erased and ended_job_holds_nothing.
// - full_van_gets_no_job: an active job doesn't take the van that it's given to past its limit.
//
// Held parts
// Any movement may take a part that's free, and a count may take any part. For the rest, these
// rules judge a movement that leaves its van short:
// - held_parts_are_not_taken refuses an unload, and a fitting of more than its job has used of what
//   it booked. It also has the writers of one van's part take turns, which the next two rely on.
// - fitting_waits_its_turn refuses a fitting that leaves too few for the visits ahead of its job's.
// - held_parts_go_with_their_job refuses a handoff, unless it takes no more than was aboard for a
//   visit that went the same way in the same change. It knows that from remember_line_left.
// The last two also refuse one that isn't alone in its change in taking that part off that van.
// They go by the lines that put_holds_in_line keeps, where a new or a moved hold is at the back.
//
// Accounts
// - admin_has_no_stored_token.
//
// One rule is no longer in force: held_parts_stay_aboard.
import server/db
import server/db_rules
import server/idempotency_sql

pub type Migrations {}

// At startup the server runs any of these that it hasn't run before. To change a table, add a step
// at the end, and never edit one that has run.
pub Migrations is db.Schema {
  steps = [
    db.app_id("b80c6a334650d760"),
    idempotency_sql.create_table,
    db.step(
      "create_part",
      """
        create table part (code text primary key, name text not null);
        create unique index part_has_one_spelling on part (lower(code))
        """,
    ),
    db.step(
      "create_account",
      """
        create table account (
          id bigserial primary key,
          name text not null,
          role text not null check (role in ('technician', 'dispatcher', 'manager')),
          token_hash bytea unique);
        insert into account (name, role) values ('admin', 'manager')
        """,
    ),
    db.step(
      "create_symptom",
      """
        create table symptom (code text primary key, name text not null);
        create unique index symptom_has_one_spelling on symptom (lower(code))
        """,
    ),
    db.step(
      "create_van",
      """
        create table van (
          id bigserial primary key,
          name text not null,
          technician_id bigint unique references account,
          on_duty boolean not null default true,
          latitude float8 check (latitude between -90 and 90),
          longitude float8 check (longitude between -180 and 180),
          located_at timestamptz,
          check (num_nulls(latitude, longitude, located_at) in (0, 3)))
        """,
    ),
    db.step(
      "create_depot",
      """
        create table depot (
          id bigserial primary key,
          name text not null,
          latitude float8 not null check (latitude between -90 and 90),
          longitude float8 not null check (longitude between -180 and 180),
          parts text[] not null)
        """,
    ),
    db.step(
      "create_movement",
      """
        create table stock (
          van_id bigint not null references van,
          part text not null references part,
          on_hand bigint not null check (on_hand >= 0),
          primary key (van_id, part));
        create table movement (
          id bigserial primary key,
          kind text not null,
          part text not null,
          quantity bigint not null check (quantity > 0),
          from_van_id bigint,
          to_van_id bigint,
          depot_id bigint references depot,
          recorded_by bigint not null references account,
          recorded_at timestamptz not null default now(),
          foreign key (from_van_id, part) references stock,
          foreign key (to_van_id, part) references stock,
          check (from_van_id is distinct from to_van_id));
        create index movement_of_part_from on movement (from_van_id, part) include (quantity);
        create index movement_of_part_to on movement (to_van_id, part) include (quantity);
        create index movement_from on movement (from_van_id, id);
        create index movement_to on movement (to_van_id, id)
        """,
    ),
    db_rules.always(
      "stock_adds_up",
      "stock",
      """
        on_hand =
          (select coalesce(sum(quantity), 0) from movement
            where to_van_id = stock.van_id and part = stock.part)
          - (select coalesce(sum(quantity), 0) from movement
            where from_van_id = stock.van_id and part = stock.part)
        """,
    ),
    db_rules.on_update("movement_is_never_changed", "movement", "false"),
    db_rules.on_delete("movement_is_never_erased", "movement", "false"),
    db.step(
      "create_job",
      """
        create table job (
          id bigserial primary key,
          symptom text not null references symptom,
          latitude float8 not null check (latitude between -90 and 90),
          longitude float8 not null check (longitude between -180 and 180),
          note text not null,
          van_id bigint references van,
          status text not null default 'open' check (status in ('open', 'closed', 'canceled')),
          opened_at timestamptz not null default now(),
          ended_at timestamptz,
          check ((status = 'open') = (ended_at is null)),
          check (status <> 'closed' or van_id is not null));
        create index job_by_van on job (van_id, id);
        create index job_by_status on job (status, id)
        """,
    ),
    db_rules.on_update("ended_job_is_final", "job", "old.status = 'open'"),
    db_rules.on_delete("job_is_never_erased", "job", "false"),
    db.step(
      "add_fitted_parts",
      """
        alter table job add column parts jsonb not null default jsonb_build_object();
        alter table movement
          add column job_id bigint references job,
          add check ((job_id is not null) = (kind in ('fit', 'removal'))),
          add check ((from_van_id is not null) = (kind in ('unload', 'handoff', 'fit', 'lost'))),
          add check ((to_van_id is not null) = (kind in ('load', 'handoff', 'removal', 'found')));
        create index movement_by_job on movement (job_id) where job_id is not null
        """,
    ),
    db_rules.always(
      "job_parts_add_up",
      "job",
      """
        parts = (
          select coalesce(jsonb_object_agg(totals.part, totals.fitted), jsonb_build_object())
          from (
            select part, sum(case kind when 'fit' then quantity else -quantity end) as fitted
            from movement where job_id = job.id group by part) totals
          where totals.fitted <> 0)
        """,
    ),
    db.step(
      "create_return_visit",
      """
        alter table job add unique (id, van_id);
        create table return_visit (job_id bigint primary key references job, at timestamptz not null);
        create table hold (
          job_id bigint not null references return_visit on delete cascade,
          van_id bigint not null,
          part text not null references part,
          booked bigint not null check (booked > 0),
          held bigint not null check (held between 0 and booked),
          primary key (job_id, part),
          foreign key (job_id, van_id) references job (id, van_id) on update cascade);
        create index hold_by_van on hold (van_id)
        """,
    ),
    db_rules.always(
      "ended_job_holds_nothing",
      "job",
      "status = 'open' or not exists (select 1 from return_visit where job_id = job.id)",
    ),
    db.step(
      "index_closed_jobs",
      """
        create index closed_job_by_symptom on job (symptom) where status = 'closed'
        """,
    ),
    db.step(
      "index_holds_by_part",
      "create index concurrently if not exists hold_by_van_and_part on hold (van_id, part)",
    ),
    db.step("drop_hold_by_van", "drop index concurrently if exists hold_by_van").ignorable(),
    // A later step drops this, since it would refuse to send a job's parts off a short van.
    // held_parts_are_not_taken and held_parts_go_with_their_job have taken over from it.
    db_rules.on_insert(
      "held_parts_stay_aboard",
      "movement",
      """
        new.from_van_id is null
        or new.kind = 'lost'
        or (select on_hand from stock where van_id = new.from_van_id and part = new.part)
          >= (select coalesce(sum(held), 0) from hold
            where van_id = new.from_van_id and part = new.part)
        or exists (select 1 from hold
          where job_id = new.job_id and van_id = new.from_van_id and part = new.part
            and booked - held >= new.quantity)
        """,
    ).ignorable(),
    // So a change of ADMIN_TOKEN ends every way of signing in as the admin.
    db.step(
      "admin_has_no_stored_token",
      """
        update account set token_hash = null where id = 1;
        alter table account add check (id <> 1 or token_hash is null)
        """,
    ).ignorable(),
    // A van's holds of one part stand in line, by `place`. The trigger sends one to the back when
    // it's added or changes vans. Unlike a sequence, its read makes two bookings at once conflict,
    // so the one that commits later can't land ahead of the other.
    db.step(
      "put_holds_in_line",
      """
        alter table hold add column place bigint;
        update hold set place = line.place
        from (
          select job_id, part, row_number() over (partition by van_id, part order by at, job_id) as place
          from hold join return_visit using (job_id)) line
        where line.job_id = hold.job_id and line.part = hold.part;
        alter table hold alter column place set not null;
        create function send_hold_to_back() returns trigger language plpgsql as $$
          begin
            select coalesce(max(place), 0) + 1 into new.place
            from hold where van_id = new.van_id and part = new.part;
            return new;
          end $$;
        create trigger hold_is_added before insert on hold
          for each row execute function send_hold_to_back();
        create trigger hold_changes_vans before update on hold
          for each row when (new.van_id <> old.van_id) execute function send_hold_to_back()
        """,
    ),
    // A fitting that leaves its van short has to leave enough for the visits ahead of its job's.
    // The claims in main.stet judge each movement alone, so it also has to be the only one in its
    // change that takes that part. A change's rows have its start time, and an `xmin` that's no
    // older than its transaction. As db_rules these would slow every booking and movement, and
    // held_parts_are_not_taken already has the writers of one van's part take turns.
    db.step(
      "fitting_waits_its_turn",
      """
        create function check_fitting() returns trigger language plpgsql as $$
          declare
            remaining bigint := (select on_hand from stock
              where van_id = new.from_van_id and part = new.part);
          begin
            if remaining >= (select coalesce(sum(held), 0) from hold
              where van_id = new.from_van_id and part = new.part)
            then return null; end if;

            if remaining < (select sum(other.held) from hold own join hold other using (van_id, part)
              where own.job_id = new.job_id and own.part = new.part
                and (other.place, other.job_id) < (own.place, own.job_id))
            then raise 'a fitting took a part from a visit that is ahead of its own'; end if;

            if exists (select 1 from movement
              where from_van_id = new.from_van_id and part = new.part and id <> new.id
                and recorded_at = new.recorded_at and age(xmin) <= 0)
            then raise 'one change took a part twice, and left the van short'; end if;
            return null;
          end $$;
        create constraint trigger fitting_waits_its_turn after insert on movement
          deferrable initially deferred
          for each row when (new.kind = 'fit') execute function check_fitting()
        """,
    ),
    db.step(
      "add_van_limit",
      "alter table van add column max_jobs integer check (max_jobs between 1 and 100)",
    ),
    db.step(
      "index_open_jobs",
      "create index concurrently if not exists open_job_by_van on job (van_id) where status = 'open'",
    ),
    // An active job may not take its new van past its limit. As db_rules this would also slow the
    // writes that give a van no job, and those for a van that has no limit.
    db.step(
      "full_van_gets_no_job",
      """
        create function check_room() returns trigger language plpgsql as $$
          declare
            most integer := (select max_jobs from van where id = new.van_id);
          begin
            if most is null then return null; end if;

            if (select count(*) > most and bool_or(id = new.id) from job
              where van_id = new.van_id and status = 'open' and not exists (select 1 from return_visit
                where job_id = job.id and at > now() + interval '12 hours'))
            then raise 'a full van was given an active job'; end if;
            return null;
          end $$;
        create trigger job_is_opened after insert on job
          for each row execute function check_room();
        create trigger job_changes_vans after update on job
          for each row when (new.van_id is distinct from old.van_id) execute function check_room()
        """,
    ),
    // A hold remembers the line that it last left, and in which transaction, for check_handoff.
    db.step(
      "remember_line_left",
      """
        alter table hold
          add column left_van_id bigint, add column left_place bigint, add column left_in xid8;
        create function remember_line_left() returns trigger language plpgsql as $$
          begin
            new.left_van_id := old.van_id;
            new.left_place := old.place;
            new.left_in := pg_current_xact_id();
            return new;
          end $$;
        create trigger hold_leaves_line before update on hold
          for each row when (new.van_id <> old.van_id) execute function remember_line_left()
        """,
    ).ignorable(),
    // A handoff may only leave its van short by taking what was aboard for a visit that went the
    // same way in the same change. Like a fitting, it then has to be alone in taking that part.
    db.step(
      "held_parts_go_with_their_job",
      """
        create function check_handoff() returns trigger language plpgsql as $$
          declare
            remaining bigint := (select on_hand from stock
              where van_id = new.from_van_id and part = new.part);
          begin
            if remaining >= (select coalesce(sum(held), 0) from hold
              where van_id = new.from_van_id and part = new.part)
            then return null; end if;

            if not exists (select 1 from hold own
              where van_id = new.to_van_id and part = new.part and held >= new.quantity
                and left_van_id = new.from_van_id and left_in = pg_current_xact_id()
                and remaining >= (select coalesce(sum(other.held), 0) from hold other
                  where other.van_id = new.from_van_id and other.part = new.part
                    and (other.place, other.job_id) < (own.left_place, own.job_id)))
            then raise 'a handoff took a part from a visit that stays on the van'; end if;

            if exists (select 1 from movement
              where from_van_id = new.from_van_id and part = new.part and id <> new.id
                and recorded_at = new.recorded_at and age(xmin) <= 0)
            then raise 'one change took a part twice, and left the van short'; end if;
            return null;
          end $$;
        create constraint trigger held_parts_go_with_their_job after insert on movement
          deferrable initially deferred
          for each row when (new.kind = 'handoff') execute function check_handoff()
        """,
    ).ignorable(),
    // A van that isn't short afterward has given up no held part. Only a count may leave it short,
    // or a fitting that's been taken off its own job's hold. Handoffs are left to check_handoff.
    db_rules.on_insert(
      "held_parts_are_not_taken",
      "movement",
      """
        new.from_van_id is null
        or new.kind in ('lost', 'handoff')
        or (select on_hand from stock where van_id = new.from_van_id and part = new.part)
          >= (select coalesce(sum(held), 0) from hold
            where van_id = new.from_van_id and part = new.part)
        or exists (select 1 from hold
          where job_id = new.job_id and van_id = new.from_van_id and part = new.part
            and booked - held >= new.quantity)
        """,
    ).ignorable(),
    db_rules.drop("held_parts_stay_aboard").ignorable(),
  ]
}
