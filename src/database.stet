// The tables, and the rules that the database keeps whichever route writes to them.
import server/db
import server/db_rules
import server/idempotency_sql

pub type Migrations {}

// At startup the server runs any of these that it hasn't run before. To change a table, add a step
// at the end, and never edit one that has run.
pub Migrations is db.Schema {
  steps = [
    db.app_id("b58a8417a74b78be"),
    idempotency_sql.create_table,
    db.step(
      "create_account",
      """
        create table account (
          id bigserial primary key,
          name text not null unique,
          role text not null check (role in ('viewer', 'planner', 'manager', 'admin')),
          token_hash bytea unique);
        insert into account (name, role) values ('admin', 'admin')
        """,
    ),
    db.step(
      "create_hierarchies",
      """
        create table family (code text primary key, name text not null);
        create table product (
          code text primary key,
          name text not null,
          family text not null references family);
        create index product_by_family on product (family, code);
        create table region (code text primary key, name text not null);
        create table store (
          code text primary key,
          name text not null,
          region text not null references region);
        create index store_by_region on store (region, code)
        """,
    ),
    db.step(
      "create_planner_region",
      """
        create table planner_region (
          planner_id bigint not null references account,
          region text not null references region,
          primary key (planner_id, region))
        """,
    ),
    db.step(
      "create_version",
      """
        create table version (
          id bigserial primary key,
          name text not null unique,
          state text not null default 'draft' check (state in ('draft', 'approved', 'published')))
        """,
    ),
    // A grid's `original` and `units` repeat the sums of its forecasts, for lists and reports.
    db.step(
      "create_forecast",
      """
        create table grid (
          id bigserial primary key,
          version_id bigint not null references version,
          family text not null references family,
          region text not null references region,
          period text not null,
          revision bigint not null default 0,
          original bigint not null default 0,
          units bigint not null default 0,
          unique (version_id, region, family, period));
        create table forecast (
          grid_id bigint not null references grid,
          product text not null references product,
          store text not null references store,
          original bigint not null check (original >= 0),
          units bigint not null check (units >= 0),
          primary key (grid_id, product, store))
        """,
    ),
    // Every edit updates its grid's row, so rules on that row are checked once for each edit.
    db_rules.on_update("edits_take_turns", "grid", "new.revision = old.revision + 1"),
    db_rules.on_update(
      "only_drafts_change",
      "grid",
      "exists (select 1 from version where version.id = new.version_id and version.state = 'draft')",
    ),
    db_rules.on_update(
      "grid_adds_up",
      "grid",
      """
        new.units = (select sum(units) from forecast where grid_id = new.id)
        and new.original = (select sum(original) from forecast where grid_id = new.id)
        """,
    ),
    // A null product or store stands for the grid's whole family or region. `drift_before` is how
    // far the grid's total was above its original when the override was made.
    db.step(
      "create_override",
      """
        create table override (
          id bigserial primary key,
          grid_id bigint not null references grid,
          revision bigint not null,
          planner_id bigint not null references account,
          product text references product,
          store text references store,
          before bigint not null,
          after bigint not null,
          drift_before bigint not null,
          reason text not null,
          made_at timestamptz not null default now(),
          unique (grid_id, revision))
        """,
    ),
    db.step(
      "create_cell_lock",
      """
        create table cell_lock (
          id bigserial primary key,
          grid_id bigint not null references grid,
          product text references product,
          store text references store,
          units bigint not null,
          locker_id bigint not null references account,
          locked_at timestamptz not null default now(),
          releaser_id bigint references account,
          released_at timestamptz,
          check ((releaser_id is null) = (released_at is null)));
        create index lock_by_grid on cell_lock (grid_id);
        create unique index locked_once on cell_lock (grid_id, coalesce(product, ''), coalesce(store, ''))
          where released_at is null
        """,
    ),
    db_rules.on_update(
      "locks_hold",
      "grid",
      """
        not exists (
          select coalesce(product, ''), coalesce(store, ''), units from cell_lock
          where grid_id = new.id and released_at is null
          except
          select coalesce(product, ''), coalesce(store, ''), sum(units) from forecast
          where grid_id = new.id group by cube (product, store))
        """,
    ),
    db.step(
      "create_approval",
      """
        create table approval (
          id bigserial primary key,
          version_id bigint not null references version,
          action text not null check (action in ('approve', 'reopen', 'publish')),
          revision bigint not null,
          manager_id bigint not null references account,
          made_at timestamptz not null default now());
        create index approval_by_version on approval (version_id, id)
        """,
    ),
    db_rules.on_update("published_is_final", "version", "old.state <> 'published'"),
    // The routes look before they add a code, but two of them may look at once.
    db_rules.on_insert(
      "family_is_no_product",
      "family",
      "not exists (select 1 from product where product.code = new.code)",
      message: "That code is in use.",
    ),
    db_rules.on_insert(
      "product_is_no_family",
      "product",
      "not exists (select 1 from family where family.code = new.code)",
      message: "That code is in use.",
    ),
    db_rules.on_insert(
      "region_is_no_store",
      "region",
      "not exists (select 1 from store where store.code = new.code)",
      message: "That code is in use.",
    ),
    db_rules.on_insert(
      "store_is_no_region",
      "store",
      "not exists (select 1 from region where region.code = new.code)",
      message: "That code is in use.",
    ),
    // A grid's forecasts, locks and overrides can only be written by a transaction that updates its
    // row, so nothing gets around the rules on that row. db_rules can't say that. Forecasts are
    // checked once for each statement, and not for each row, so the grid has to be updated first.
    db.step(
      "writes_are_edits",
      """
        alter table grid add column edited_in xid8;
        create function mark_edit() returns trigger language plpgsql as $$ begin
          new.edited_in := pg_current_xact_id();
          return new;
        end $$;
        create trigger mark_edit before update on grid for each row execute function mark_edit();

        create function insist_on_edit() returns trigger language plpgsql as $$
        declare grids bigint[];
        begin
          if tg_level = 'ROW' then
            grids := array[old.grid_id, new.grid_id];
          else
            grids := array(select distinct grid_id from written);
          end if;
          if exists (
            select 1 from grid
            where id = any(grids) and edited_in is distinct from pg_current_xact_id()
          ) then
            raise 'the transaction would break the rule writes_are_edits'
              using errcode = '23R01', constraint = 'writes_are_edits';
          end if;
          return null;
        end $$;
        create trigger added_in_edit after insert on forecast
          referencing new table as written execute function insist_on_edit();
        create trigger changed_in_edit after update on forecast
          referencing old table as written execute function insist_on_edit();
        create trigger moved_in_edit after update of grid_id on forecast
          for each row execute function insist_on_edit();
        create trigger deleted_in_edit after delete on forecast
          referencing old table as written execute function insist_on_edit();
        create constraint trigger written_in_edit after insert or update on cell_lock
          initially deferred for each row execute function insist_on_edit();
        create constraint trigger written_in_edit after insert on override
          initially deferred for each row execute function insist_on_edit()
        """,
    ),
    // Together these mean that a grid is only added along with its first edit.
    db_rules.on_insert("grid_starts_unedited", "grid", "new.revision = 0"),
    db_rules.always("grid_is_edited", "grid", "revision > 0"),
    db_rules.on_update(
      "grid_stays_put",
      "grid",
      """
        (new.version_id, new.family, new.region, new.period)
          = (old.version_id, old.family, old.region, old.period)
        """,
    ),
    db_rules.on_update("product_stays_put", "product", "new.family = old.family"),
    db_rules.on_update("store_stays_put", "store", "new.region = old.region"),
    // Otherwise an edit could move a locked number by changing its lock to match.
    db_rules.on_update(
      "lock_is_only_released",
      "cell_lock",
      """
        old.released_at is null
        and (new.grid_id, new.product, new.store, new.units, new.locker_id, new.locked_at)
          is not distinct from
          (old.grid_id, old.product, old.store, old.units, old.locker_id, old.locked_at)
        """,
    ),
    db_rules.on_delete("lock_is_kept", "cell_lock", "false"),
    db_rules.on_update("override_is_final", "override", "false"),
    db_rules.on_delete("override_is_kept", "override", "false"),
    // What's published is what a manager approved. A version's state is the one that its last
    // decision left, and only a draft's grids change, so the rest are rules on the decisions.
    db_rules.always(
      "state_was_decided",
      "version",
      """
        coalesce(
          (select action from approval where version_id = version.id order by id desc limit 1),
          'reopen')
        = case state when 'approved' then 'approve' when 'published' then 'publish' else 'reopen' end
        """,
    ),
    db_rules.on_update(
      "draft_is_not_published",
      "version",
      "old.state <> 'draft' or new.state <> 'published'",
    ),
    db_rules.on_insert(
      "decision_follows_approval",
      "approval",
      """
        new.action = 'approve' or (
          select action = 'approve' and revision = new.revision from approval
          where version_id = new.version_id and id < new.id order by id desc limit 1)
        """,
    ),
    db_rules.on_insert(
      "decision_is_current",
      "approval",
      "new.revision = (select sum(revision) from grid where version_id = new.version_id)",
    ),
    db_rules.on_insert(
      "managers_decide",
      "approval",
      "exists (select 1 from account where id = new.manager_id and role = 'manager')",
    ),
    db_rules.on_update("decision_is_final", "approval", "false"),
    db_rules.on_delete("decision_is_kept", "approval", "false"),
    // Unlike a rule on the update of a grid's row, these are checked again if a program has them
    // checked early, by `set constraints`, and then goes on writing.
    db_rules.always(
      "totals_are_right",
      "grid",
      """
        units = (select sum(units) from forecast where grid_id = grid.id)
        and original = (select sum(original) from forecast where grid_id = grid.id)
        """,
    ),
    db_rules.drop("grid_adds_up"),
    db_rules.always(
      "locked_numbers_stay",
      "grid",
      """
        not exists (
          select coalesce(product, ''), coalesce(store, ''), units from cell_lock
          where grid_id = grid.id and released_at is null
          except
          select coalesce(product, ''), coalesce(store, ''), sum(units) from forecast
          where grid_id = grid.id group by cube (product, store))
        """,
    ),
    db_rules.drop("locks_hold"),
    // These give a lock and its release their places among the grid's overrides. They're null for
    // what was saved before this step.
    db.step(
      "add_lock_revisions",
      "alter table cell_lock add column locked_revision bigint, add column released_revision bigint",
    ),
    db_rules.on_update(
      "lock_keeps_its_place",
      "cell_lock",
      """
        new.locked_revision is not distinct from old.locked_revision
        and (new.released_revision is null or new.released_at is not null)
        """,
    ),
    // Who carried a record from which version. Its own author stays in the other columns.
    db.step(
      "add_override_carrier",
      """
        alter table override add column carrier_id bigint references account,
          add column carried_from bigint references version
        """,
    ),
    db.step(
      "add_lock_carrier",
      """
        alter table cell_lock add column carrier_id bigint references account,
          add column carried_from bigint references version
        """,
    ),
    db_rules.on_update(
      "lock_keeps_its_carrier",
      "cell_lock",
      "(new.carrier_id, new.carried_from) is not distinct from (old.carrier_id, old.carried_from)",
    ),
    // The revision that last changed a forecast, and the number that it had until then. An undo
    // only goes one override back, so that's all the history that it needs.
    db.step(
      "add_forecast_last_change",
      "alter table forecast add column changed_revision bigint, add column units_before bigint",
    ),
    // This is true if the forecasts were saved with the numbers from just before the override. So
    // it's false for what was saved before this step, and for a carry, which only saves its result.
    db.step(
      "add_override_is_undoable",
      "alter table override add column is_undoable boolean not null default false",
    ),
    // An undo has a record of its own, so that the override's stays final.
    db.step(
      "create_undo",
      """
        create table undo (
          override_id bigint primary key references override,
          grid_id bigint not null references grid,
          revision bigint not null,
          undoer_id bigint not null references account,
          undone_at timestamptz not null default now());
        create constraint trigger written_in_edit after insert on undo
          initially deferred for each row execute function insist_on_edit()
        """,
    ),
    db_rules.on_insert(
      "undo_goes_one_back",
      "undo",
      """
        (select id = new.override_id and is_undoable from override
          where grid_id = new.grid_id order by revision desc limit 1)
        """,
    ),
    db_rules.on_update("undo_is_final", "undo", "false"),
    db_rules.on_delete("undo_is_kept", "undo", "false"),
    // A carry names each step's author, which locks the keys of that account until it ends.
    // Postgres counts any unique column as a key, unless its index is partial, and a token has to
    // be free to change.
    db.step(
      "token_is_no_key",
      """
        alter table account drop constraint account_token_hash_key;
        create unique index account_token_hash_key on account (token_hash)
          where token_hash is not null
        """,
    ),
  ]
}
