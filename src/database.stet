// The tables, and the rules that the database keeps.
import server/db
import server/idempotency_sql

pub type Migrations {}

// At startup the server runs any of these that it hasn't run before. To change a table, add a step
// at the end, and never edit one that has run.
pub Migrations is db.Schema {
  steps = [
    db.app_id("d1a01145deabbd59"),
    idempotency_sql.create_table,
    db.step(
      "create_depot",
      "create table depot (id bigserial primary key, name text not null unique)",
    ),
    db.step(
      "create_account",
      """
        create table account (
          id bigserial primary key,
          name text not null,
          role text not null check (role in ('shipper', 'depot', 'supervisor')),
          depot_id bigint references depot,
          token_hash bytea unique,
          check ((role = 'depot') = (depot_id is not null)));
        insert into account (name, role) values ('admin', 'supervisor')
        """,
    ),
    db.step(
      "create_shipment",
      """
        create table tracking_number (
          number text collate "C" primary key,
          free_at timestamptz);
        create index number_by_free_at on tracking_number (free_at, number);
        create table shipment (
          id bigserial primary key,
          number text collate "C" not null references tracking_number,
          shipper_id bigint not null references account,
          origin_id bigint not null references depot,
          destination_id bigint not null references depot,
          registered_at timestamptz not null,
          expires_at timestamptz not null,
          quiet_period interval not null,
          unique (number, id));
        create index shipment_by_shipper on shipment (shipper_id, id)
        """,
    ),
    db.step(
      "create_scanner",
      """
        create table scanner (
          id bigserial primary key,
          depot_id bigint not null references depot,
          name text not null,
          unique (depot_id, name),
          unique (id, depot_id))
        """,
    ),
  ]
}
