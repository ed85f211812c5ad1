// The tables. Every statement in the program is checked against them.
import server/db { Tx }
import server/db_rules
import server/idempotency_sql
import server/members_sql
import server/session_sql

pub const accounts: members_sql.Accounts = members_sql.Accounts {}

// Call this before `insert_all`, whose statements look up their table's types by a query that reads
// no rows. Postgres costs that as a scan of the whole table. So once the table is large, it would
// compile each statement, which takes far longer than running it. This lasts until the transaction
// ends, so it works through a pooler too.
pub fn turn_off_jit(edit tx: Tx) { _ = tx.one<Text>("select set_config('jit', 'off', true)") }

pub type Migrations {}

// At startup the server runs any of these that it hasn't run before. To change a table, add a step
// at the end, and never edit one that has run.
pub Migrations is db.Schema {
  steps = [
    // Another app has another id, so neither starts on the other's database.
    db.app_id("1998d41abfbfaab0"),
    members_sql.create_table,
    session_sql.create_table,
    idempotency_sql.create_table,
    db.step(
      "create_gear_pair",
      """
        create table gear_pair (
          from_gear integer not null,
          to_gear integer not null check (to_gear <> from_gear),
          ratio numeric(8, 4) not null check (ratio > 0),
          tolerance_rpm integer not null check (tolerance_rpm >= 0),
          max_slip_ms bigint not null check (max_slip_ms >= 0),
          min_torque_phase_ms bigint not null check (min_torque_phase_ms >= 0),
          max_torque_phase_ms bigint not null check (max_torque_phase_ms >= min_torque_phase_ms),
          primary key (from_gear, to_gear))
        """,
    ),
    db.step(
      "create_dealer",
      """
        create table dealer (id uuid primary key default gen_random_uuid(), name text not null unique);
        create table technician (
          member_id text primary key references st_member on delete cascade,
          dealer_id uuid not null references dealer);
        create index technician_by_dealer on technician (dealer_id)
        """,
    ),
    db.step(
      "create_shift",
      """
        create table log (
          id uuid primary key default gen_random_uuid(),
          dealer_id uuid not null references dealer,
          uploaded_at timestamptz not null,
          unique (dealer_id, id));
        create table shift (
          dealer_id uuid not null,
          log_id uuid not null,
          vin text not null,
          engaged_at timestamptz not null,
          from_gear integer not null,
          to_gear integer not null,
          slip_ms bigint not null check (slip_ms >= 0),
          torque_phase_ms bigint not null check (torque_phase_ms >= 0),
          verdict text not null check (verdict in ('flare', 'tie_up', 'harsh', 'normal')),
          ratio numeric(8, 4) not null,
          tolerance_rpm integer not null,
          max_slip_ms bigint not null,
          min_torque_phase_ms bigint not null,
          max_torque_phase_ms bigint not null,
          primary key (dealer_id, vin, engaged_at),
          foreign key (dealer_id, log_id) references log (dealer_id, id) on delete cascade);
        create index shift_by_log on shift (dealer_id, log_id)
        """,
    ),
    db.step(
      "index_shift_for_lists",
      """
        alter table shift add column date date not null
          generated always as ((engaged_at at time zone 'UTC')::date) stored;
        create index shift_by_time on shift (dealer_id, engaged_at, vin);
        create index shift_by_date on shift (dealer_id, date, vin, engaged_at);
        create index shift_by_gears on shift (dealer_id, from_gear, to_gear, vin, engaged_at)
        """,
    ),
    // This repeats `diagnosis.judge` on purpose. It reads the columns as they were saved, so it
    // also catches a value that went into the wrong one.
    db.step(
      "check_shift_verdict",
      """
        alter table shift add constraint verdict_follows_from_bounds check (verdict = case
          when slip_ms > max_slip_ms then 'flare'
          when torque_phase_ms > max_torque_phase_ms then 'tie_up'
          when torque_phase_ms < min_torque_phase_ms then 'harsh'
          else 'normal' end) not valid
        """,
    ),
    db.step(
      "validate_shift_verdict",
      "alter table shift validate constraint verdict_follows_from_bounds",
    ),
    // A verdict may already be in a warranty claim.
    db_rules.on_update("verdict_is_final", "shift", "false"),
    // The pairs that are already stored all have their old gear. An older build would take a new
    // gear for an old one, so it mustn't start, and with no default it can't store a pair either.
    db.step(
      "add_gear_pair_is_new_gear",
      """
        alter table gear_pair add column is_new_gear boolean not null default false
          check (to_gear < from_gear or not is_new_gear);
        alter table gear_pair alter column is_new_gear drop default
        """,
    ).block_rollback(),
    // A log keeps the times from each of its shifts' engagement to its release, and those may not
    // overlap another's for the same dealer and vehicle. Each part of that rule is a range, so that
    // it needs no extension. The logs that are already saved may overlap each other, so they get
    // different numbers. A new log's number is null, which makes a range that overlaps them all.
    db.step(
      "keep_logs_apart",
      """
        alter table log add column vin text, add column torque_phases tstzmultirange,
          add column old_number bigint;
        update log set vin = saved.vin, torque_phases = saved.phases, old_number = saved.number
        from (
          select log.id, row_number() over () as number, coalesce(min(shift.vin), '') as vin,
            coalesce(range_agg(tstzrange(engaged_at,
              engaged_at + torque_phase_ms * interval '1 millisecond', '[]'))
              filter (where engaged_at is not null), tstzmultirange()) as phases
          from log left join shift on shift.dealer_id = log.dealer_id and shift.log_id = log.id
          group by log.id) saved
        where saved.id = log.id;
        create type text_range as range (subtype = text, collation = "C");
        alter table log alter column vin set not null, alter column torque_phases set not null,
          add constraint logs_never_overlap exclude using gist (
            text_range(dealer_id::text || vin, dealer_id::text || vin, '[]') with =,
            torque_phases with &&,
            int8range(old_number, old_number, '[]') with &&)
        """,
    ),
    // A warranty claim's sheet is a copy of its shifts, so that it outlasts their logs.
    db.step(
      "create_claim",
      """
        create table claim (
          id uuid primary key default gen_random_uuid(),
          dealer_id uuid not null references dealer,
          dealer text not null,
          vin text not null,
          repair_order text not null,
          complaint text not null,
          status text not null default 'open'
            check (status in ('open', 'approved', 'rejected', 'cancelled')),
          holding_id uuid
            generated always as (case when status in ('open', 'approved') then id end) stored,
          filed_by text not null,
          filed_at timestamptz not null,
          flare integer not null,
          tie_up integer not null,
          harsh integer not null,
          total integer not null check (total > 0 and total = flare + tie_up + harsh),
          closed_by text check ((closed_by is null) = (status = 'open')),
          closed_at timestamptz check ((closed_at is null) = (status = 'open')),
          reason text check ((reason is not null) = (status = 'rejected')),
          unique (id, dealer_id),
          unique (holding_id, dealer_id));
        create index claim_by_time on claim (filed_at, id);
        create index claim_by_dealer on claim (dealer_id, filed_at, id);
        create index claim_by_vin on claim (vin, filed_at, id);
        create table claimed_shift (
          dealer_id uuid not null,
          claim_id uuid not null,
          log_id uuid not null,
          vin text not null,
          date date not null,
          engaged_at timestamptz not null,
          from_gear integer not null,
          to_gear integer not null,
          slip_ms bigint not null,
          torque_phase_ms bigint not null,
          verdict text not null check (verdict in ('flare', 'tie_up', 'harsh')),
          ratio numeric(8, 4) not null,
          tolerance_rpm integer not null,
          max_slip_ms bigint not null,
          min_torque_phase_ms bigint not null,
          max_torque_phase_ms bigint not null,
          primary key (claim_id, engaged_at),
          foreign key (claim_id, dealer_id) references claim (id, dealer_id))
        """,
    ),
    db_rules.on_update(
      "claim_only_closes",
      "claim",
      """
        old.status = 'open' and new.status <> 'open'
          and (new.id, new.dealer_id, new.dealer, new.vin, new.repair_order, new.complaint,
            new.filed_by, new.filed_at, new.flare, new.tie_up, new.harsh)
          = (old.id, old.dealer_id, old.dealer, old.vin, old.repair_order, old.complaint,
            old.filed_by, old.filed_at, old.flare, old.tie_up, old.harsh)
        """,
    ),
    db_rules.on_delete("claim_is_kept", "claim", "false"),
    db_rules.on_update("sheet_is_final", "claimed_shift", "false"),
    db_rules.on_delete("sheet_is_kept", "claimed_shift", "false"),
    // A shift names the claim that holds it, so it can't have two, and a search needs no join. When
    // a claim is rejected or cancelled its `holding_id` turns null, and the cascade frees its
    // shifts.
    db.step(
      "add_shift_claim_id",
      """
        alter table shift add column claim_id uuid,
          add constraint held_by_live_claim foreign key (claim_id, dealer_id)
            references claim (holding_id, dealer_id) on update cascade not valid
        """,
    ),
    db.step("validate_shift_claim_id", "alter table shift validate constraint held_by_live_claim"),
    db.step(
      "index_shift_by_claim",
      """
        create index concurrently if not exists shift_by_claim on shift (dealer_id, claim_id)
        where claim_id is not null
        """,
    ),
    // This takes over from `verdict_is_final`. A shift may be taken or freed, and nothing else.
    db_rules.on_update(
      "verdict_is_final_but_not_its_hold",
      "shift",
      """
        (old.claim_id is null) <> (new.claim_id is null)
          and (new.dealer_id, new.log_id, new.vin, new.engaged_at, new.from_gear, new.to_gear,
            new.slip_ms, new.torque_phase_ms, new.verdict, new.ratio, new.tolerance_rpm,
            new.max_slip_ms, new.min_torque_phase_ms, new.max_torque_phase_ms)
          = (old.dealer_id, old.log_id, old.vin, old.engaged_at, old.from_gear, old.to_gear,
            old.slip_ms, old.torque_phase_ms, old.verdict, old.ratio, old.tolerance_rpm,
            old.max_slip_ms, old.min_torque_phase_ms, old.max_torque_phase_ms)
        """,
    ),
    db_rules.drop("verdict_is_final"),
    db_rules.on_delete("held_shift_stays", "shift", "old.claim_id is null"),
    // The next step has to fill in the saved claims, and the one after it puts this rule back.
    db_rules.drop("claim_only_closes"),
    // `earlier_claims` counts the same dealer's. `filed_turn` and `closed_turn` are commit numbers,
    // which put the whole network's filings and closings in the order that they were committed, as
    // their times needn't. For the claims that are already saved, those times are all that there
    // is. An older build can neither file nor close a claim without these columns, so it mustn't
    // start.
    db.step(
      "add_earlier_claims",
      """
        create sequence claim_turn;
        alter table claim add column earlier_claims integer check (earlier_claims >= 0),
          add column filed_turn bigint, add column closed_turn bigint;
        with event as (
          select id, dealer_id, vin, filed_at as at, false as is_closing, 1 as change from claim
          union all
          select id, dealer_id, vin, greatest(filed_at, closed_at), true,
            case when status = 'cancelled' then -1 else 0 end
          from claim where status <> 'open'),
        numbered as (
          select id, is_closing, row_number() over (order by at, is_closing, id) as turn,
            sum(change) over (partition by dealer_id, vin order by at, is_closing, id) - change
              as earlier
          from event)
        update claim set earlier_claims = saved.earlier, filed_turn = saved.filed_turn,
          closed_turn = saved.closed_turn
        from (
          select id, min(earlier) filter (where not is_closing) as earlier, min(turn) as filed_turn,
            min(turn) filter (where is_closing) as closed_turn
          from numbered group by id) saved
        where saved.id = claim.id;
        select setval('claim_turn', max(coalesce(closed_turn, filed_turn))) from claim;
        alter table claim alter column earlier_claims set not null,
          alter column filed_turn set not null,
          add constraint closing_has_turn
            check ((closed_turn is null) = (status = 'open') and closed_turn > filed_turn)
        """,
    ).block_rollback(),
    db_rules.on_update(
      "claim_only_closes_and_keeps_its_count",
      "claim",
      """
        old.status = 'open' and new.status <> 'open'
          and (new.id, new.dealer_id, new.dealer, new.vin, new.repair_order, new.complaint,
            new.filed_by, new.filed_at, new.flare, new.tie_up, new.harsh,
            new.earlier_claims, new.filed_turn)
          = (old.id, old.dealer_id, old.dealer, old.vin, old.repair_order, old.complaint,
            old.filed_by, old.filed_at, old.flare, old.tie_up, old.harsh,
            old.earlier_claims, old.filed_turn)
        """,
    ),
  ]
}
