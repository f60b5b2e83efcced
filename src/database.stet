// The tables, and the rules that the database keeps.
import server/db
import server/db_rules
import server/idempotency_sql

pub type Migrations {}

// At startup the server runs any of these that it hasn't run before. To change a table, add a step
// at the end, and never edit one that has run.
pub Migrations is db.Schema {
  steps = [
    db.app_id("d1a01145deabbd59"),
    idempotency_sql.create_table,
    db.step(
      "create_depot",
      "create table depot (id bigserial primary key, name text not null unique)",
    ),
    db.step(
      "create_account",
      """
        create table account (
          id bigserial primary key,
          name text not null,
          role text not null check (role in ('shipper', 'depot', 'supervisor')),
          depot_id bigint references depot,
          token_hash bytea unique,
          check ((role = 'depot') = (depot_id is not null)));
        insert into account (name, role) values ('admin', 'supervisor')
        """,
    ),
    db.step(
      "create_shipment",
      """
        create table tracking_number (
          number text collate "C" primary key,
          free_at timestamptz);
        create index number_by_free_at on tracking_number (free_at, number);
        create table shipment (
          id bigserial primary key,
          number text collate "C" not null references tracking_number,
          shipper_id bigint not null references account,
          origin_id bigint not null references depot,
          destination_id bigint not null references depot,
          registered_at timestamptz not null,
          expires_at timestamptz not null,
          quiet_period interval not null,
          unique (number, id));
        create index shipment_by_shipper on shipment (shipper_id, id)
        """,
    ),
    db.step(
      "create_scanner",
      """
        create table scanner (
          id bigserial primary key,
          depot_id bigint not null references depot,
          name text not null,
          unique (depot_id, name),
          unique (id, depot_id))
        """,
    ),
    // A scan has a shipment of its own number or a reason for review, and never both. It starts on
    // the review list, and is matched before its upload commits.
    db.step(
      "create_scan",
      """
        create table scan (
          id bigserial primary key,
          scanner_id bigint not null,
          depot_id bigint not null,
          key text not null,
          number text collate "C" not null references tracking_number,
          kind text not null,
          scanned_at timestamptz,
          received_at timestamptz not null,
          possible_times timestamptz[] not null default '\{}',
          candidate_ids bigint[] not null default '\{}',
          happened_at timestamptz,
          shipment_id bigint,
          review_reason text default 'no_fit',
          unique (scanner_id, key),
          foreign key (scanner_id, depot_id) references scanner (id, depot_id),
          foreign key (number, shipment_id) references shipment (number, id),
          constraint in_one_place check ((shipment_id is null) <> (review_reason is null)));
        create index scan_by_number on scan (number, id);
        create index scan_in_review on scan (id) where review_reason is not null
        """,
    ),
    db.step("add_recipient_token", "alter table shipment add token_hash bytea unique"),
    db.step(
      "create_travel_time",
      """
        create table travel_time (
          low_id bigint not null references depot,
          high_id bigint not null references depot,
          minutes bigint not null check (minutes >= 0),
          primary key (low_id, high_id),
          check (low_id < high_id));
        create index scan_by_depot on scan (depot_id, number)
        """,
    ),
    db.step(
      "create_clock_period",
      """
        create table clock_period (
          id bigserial primary key,
          scanner_id bigint not null references scanner,
          starts_at timestamptz not null,
          ends_at timestamptz not null,
          ahead_by_seconds bigint not null,
          recorded_by bigint not null references account,
          check (starts_at < ends_at));
        create index period_by_scanner on clock_period (scanner_id, starts_at);
        create index scan_by_reading on scan (scanner_id, scanned_at)
        """,
    ),
    // A ruling with no shipment holds the scan on the review list.
    db.step(
      "add_ruling",
      """
        alter table scan
          add ruled_by bigint references account,
          add ruled_shipment_id bigint,
          add check (ruled_by is not null or ruled_shipment_id is null)
        """,
    ),
    // `reused_when_free` replaces this.
    db_rules.on_insert(
      "reused_after_quiet_period",
      "shipment",
      """
        not exists (
          select 1 from shipment previous
          where previous.number = new.number and previous.id < new.id
            and not exists (
              select 1 from shipment later
              where later.number = new.number and later.id > previous.id and later.id < new.id)
            and (
              new.registered_at < previous.expires_at
              or exists (
                select 1 from scan
                where scan.number = new.number
                  and new.registered_at < scan.received_at + previous.quiet_period)
              or (
                new.registered_at < previous.expires_at + previous.quiet_period
                and not exists (
                  select 1 from scan
                  where scan.number = new.number
                    and scan.shipment_id = previous.id and scan.kind = 'delivered'))))
        """,
    ),
    db_rules.on_delete("scans_are_kept", "scan", "false"),
    db.step("add_refused_at", "alter table tracking_number add refused_at timestamptz"),
    // This says in SQL what reuse.stet does, from the labels and uploads and not from `free_at`.
    db_rules.on_insert(
      "reused_when_free",
      "shipment",
      """
        not exists (
          select 1 from shipment previous
          where previous.number = new.number and previous.id < new.id
            and not exists (
              select 1 from shipment later
              where later.number = new.number and later.id > previous.id and later.id < new.id)
            and (
              new.registered_at < previous.expires_at
              or new.registered_at < previous.registered_at + previous.quiet_period
              or exists (
                select 1 from scan
                where scan.number = new.number
                  and new.registered_at < scan.received_at + previous.quiet_period)
              or exists (
                select 1 from tracking_number
                where tracking_number.number = new.number
                  and new.registered_at < tracking_number.refused_at + previous.quiet_period)
              or (
                new.registered_at < previous.expires_at + previous.quiet_period
                and not exists (
                  select 1 from scan
                  where scan.number = new.number
                    and scan.shipment_id = previous.id and scan.kind = 'delivered'))))
        """,
    ),
    db_rules.drop("reused_after_quiet_period"),
    // A step that comes with a change to the rules lists the numbers that it may affect here, and
    // they're matched afresh before the server starts.
    db.step(
      "create_stale_number",
      `create table stale_number (number text collate "C" primary key references tracking_number)`,
    ),
    db.step(
      "rematch_after_deliveries",
      """
        insert into stale_number
        select distinct number from scan
        where (review_reason is not null or ruled_by is not null or cardinality(possible_times) > 1)
        """,
    ),
    // The admin's token is a setting, and a stored one would outlast a change of it.
    db.step(
      "admin_has_no_stored_token",
      """
        update account set token_hash = null where id = 1;
        alter table account add check (id <> 1 or token_hash is null)
        """,
    ),
    // An origin could only rule out a scan at another depot. An earlier step's list may still be
    // waiting.
    db.step(
      "rematch_without_origins",
      """
        insert into stale_number
        select distinct number from scan join shipment using (number)
        where scan.depot_id <> shipment.origin_id
        on conflict do nothing
        """,
    ),
    // A scanner's keys can come round again. Two scans with no reading have the same one.
    db.step(
      "index_scan_is_kept_once",
      """
        create unique index concurrently if not exists scan_is_kept_once
        on scan (scanner_id, key, number, kind, coalesce(scanned_at, '-infinity'))
        """,
    ),
    db.step("keys_come_round", "alter table scan drop constraint scan_scanner_id_key_key"),
    // With no index on `id` alone, a search for one scanner's last can't wander through another's.
    db.step(
      "create_check_in",
      """
        create table check_in (
          scanner_id bigint not null references scanner,
          id bigserial,
          at timestamptz not null,
          ahead_by_seconds bigint,
          primary key (scanner_id, id))
        """,
    ),
    // These come from the scanner's last check-in ahead of the upload. Stored scans have none, so
    // their matches stand.
    db.step(
      "add_not_before",
      "alter table scan add check_in_id bigint, add not_before timestamptz",
    ),
    db.step(
      "index_scan_by_check_in",
      """
        create index concurrently if not exists scan_by_check_in
        on scan (scanner_id, check_in_id) where check_in_id is not null
        """,
    ),
    // A scan that gains the grace can move others, even if it isn't in review itself.
    db.step(
      "rematch_with_grace",
      """
        insert into stale_number
        select distinct number from scan join shipment using (number)
        where received_at >= registered_at and exists (
          select 1 from unnest(possible_times) possible (at)
          where at < registered_at and at >= registered_at - interval '5 minutes')
        on conflict do nothing
        """,
    ),
    // A scan that newly shows a return fitted no shipment, or has a ruling.
    db.step(
      "rematch_with_wider_returns",
      """
        insert into stale_number
        select distinct number from scan join shipment using (number)
        where cardinality(possible_times) > 0 and (review_reason is not null or ruled_by is not null)
        on conflict do nothing
        """,
    ),
    // Postgres takes a column with a full unique index for a key, and a change to a key waits for
    // every write that refers to its row. With a partial index, a new token waits for none of them.
    db.step(
      "index_account_by_token",
      """
        create unique index concurrently if not exists account_by_token
        on account (token_hash) where token_hash is not null
        """,
    ),
    db.step(
      "account_token_is_no_key",
      "alter table account drop constraint account_token_hash_key",
    ),
    db.step(
      "index_shipment_by_token",
      """
        create unique index concurrently if not exists shipment_by_token
        on shipment (token_hash) where token_hash is not null
        """,
    ),
    db.step(
      "shipment_token_is_no_key",
      "alter table shipment drop constraint shipment_token_hash_key",
    ),
    db.step(
      "rematch_scans_in_doubt",
      """
        insert into stale_number
        select distinct number from scan
        where cardinality(possible_times) = 0 and shipment_id is not null and (
          select scan.received_at >= greatest(expires_at, registered_at + quiet_period) from shipment
          where shipment.number = scan.number and registered_at <= scan.received_at
          order by shipment.id desc limit 1)
        on conflict do nothing
        """,
    ),
    // A scan with no reading only repeats one that was saved after as many reuses of its number.
    db.step(
      "add_reuses",
      """
        alter table scan
          add reuses bigint not null default 0,
          add may_be_resent boolean not null default false,
          add check (scanned_at is null or (reuses = 0 and not may_be_resent))
        """,
    ),
    db.step(
      "count_stored_reuses",
      """
        update scan set reuses = counted.labels - 1
        from (
          select scan.id, count(*) as labels from scan join shipment using (number)
          where scanned_at is null and registered_at <= received_at
          group by scan.id having count(*) > 1) counted
        where scan.id = counted.id
        """,
    ),
    db.step(
      "index_scan_is_kept_once_per_use",
      """
        create unique index concurrently if not exists scan_is_kept_once_per_use
        on scan (scanner_id, key, number, kind, coalesce(scanned_at, '-infinity'), reuses)
        """,
    ),
    db.step("drop_scan_is_kept_once", "drop index concurrently if exists scan_is_kept_once"),
  ]
}
