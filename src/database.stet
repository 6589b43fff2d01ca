// The tables, and the rules that the database keeps whichever route writes to them.
import server/db
import server/idempotency_sql

pub type Migrations {}

// At startup the server runs any of these that it hasn't run before. To change a table, add a step
// at the end, and never edit one that has run.
pub Migrations is db.Schema {
  steps = [
    db.app_id("b58a8417a74b78be"),
    idempotency_sql.create_table,
    db.step(
      "create_account",
      """
        create table account (
          id bigserial primary key,
          name text not null unique,
          role text not null check (role in ('viewer', 'planner', 'manager', 'admin')),
          token_hash bytea unique);
        insert into account (name, role) values ('admin', 'admin')
        """,
    ),
    db.step(
      "create_hierarchies",
      """
        create table family (code text primary key, name text not null);
        create table product (
          code text primary key,
          name text not null,
          family text not null references family);
        create index product_by_family on product (family, code);
        create table region (code text primary key, name text not null);
        create table store (
          code text primary key,
          name text not null,
          region text not null references region);
        create index store_by_region on store (region, code)
        """,
    ),
    db.step(
      "create_planner_region",
      """
        create table planner_region (
          planner_id bigint not null references account,
          region text not null references region,
          primary key (planner_id, region))
        """,
    ),
    db.step(
      "create_version",
      """
        create table version (
          id bigserial primary key,
          name text not null unique,
          state text not null default 'draft' check (state in ('draft', 'approved', 'published')))
        """,
    ),
  ]
}
