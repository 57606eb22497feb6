// The database's history. For the rules that are in force today, see database.stet.
part of database

pub type Migrations {}

// At startup the server runs any of these that it hasn't run before. To change a table, add a step
// at the end, and never edit one that has run.
pub Migrations is db.Schema {
  steps = [
    // Another app has another id, so neither starts on the other's database.
    db.app_id("047ee12cbc860b39"),
    idempotency_sql.create_table,
    db.step(
      "create_account",
      """
        create table account (
          id bigserial primary key,
          name text not null,
          role text not null check (role in ('customer', 'operator', 'office')),
          token_hash bytea unique);
        insert into account (name, role) values ('admin', 'office')
        """,
    ),
    db.step(
      "create_product",
      """
        create table product (
          id bigserial primary key,
          name text not null,
          setup_price numeric(7, 2) not null check (setup_price >= 0),
          copy_price numeric(7, 2) not null check (copy_price >= 0),
          waste_percent int not null check (waste_percent between 0 and 90))
        """,
    ),
    db.step(
      "create_order",
      """
        create table print_order (
          id bigserial primary key,
          customer_id bigint not null references account,
          title text not null,
          over_percent int not null,
          under_percent int not null,
          placed_at timestamptz not null default now());
        create index order_by_customer on print_order (customer_id, id);

        create table version (
          id bigserial primary key,
          order_id bigint not null references print_order,
          name text not null,
          product text not null,
          setup_price numeric(7, 2) not null,
          copy_price numeric(7, 2) not null,
          waste_percent int not null);
        create index version_by_order on version (order_id, id);

        create table delivery (
          id bigserial primary key,
          version_id bigint not null references version,
          position int not null,
          address text not null,
          is_exact boolean not null,
          least int not null,
          ordered int not null,
          most int not null,
          allotted int not null default 0,
          unique (version_id, position),
          constraint within_tolerance check (allotted between 0 and most))
        """,
    ),
    db.step(
      "create_batch",
      """
        create table batch (
          id bigserial primary key,
          version_id bigint not null references version,
          is_reprint boolean not null,
          stage text not null default 'waiting'
            check (stage in ('waiting', 'printed', 'bound', 'withdrawn')),
          planned int not null check (planned > 0),
          printed int check (printed >= 0),
          bound int check (bound between 0 and printed),
          check ((printed is not null) = (stage in ('printed', 'bound'))),
          check ((bound is not null) = (stage = 'bound')));
        create index batch_by_version on batch (version_id, id);
        create index open_batches on batch (id) where stage in ('waiting', 'printed');
        create unique index one_open_batch on batch (version_id)
          where stage in ('waiting', 'printed')
        """,
    ),
    db.step(
      "add_order_status",
      """
        alter table print_order add column status text not null default 'in_production'
          check (status in ('in_production', 'complete', 'invoiced'));
        create index order_by_status on print_order (status, id)
        """,
    ),
    dropped_shares_come_from_own_batches,
    db.step(
      "index_shortages",
      "create index short_deliveries on delivery (id) where allotted < delivery.least",
    ),
    dropped_shortage_has_a_batch,
    db.step(
      "create_invoice",
      """
        alter table print_order add unique (id, customer_id);
        alter table version add unique (id, order_id);

        create table invoice (
          order_id bigint primary key references print_order,
          customer_id bigint not null,
          issued_at timestamptz not null default now(),
          quoted numeric(16, 2) not null,
          adjustment numeric(16, 2) not null,
          amount numeric(16, 2) not null,
          foreign key (order_id, customer_id) references print_order (id, customer_id));
        create index invoice_by_time on invoice (issued_at, order_id);

        create table invoice_line (
          order_id bigint not null references print_order,
          version_id bigint primary key,
          version text not null,
          setup_price numeric(7, 2) not null,
          copy_price numeric(7, 2) not null,
          free_reprints int not null,
          ordered int not null,
          delivered int not null,
          spare int not null,
          quoted numeric(16, 2) not null,
          adjustment numeric(16, 2) not null,
          amount numeric(16, 2) not null,
          foreign key (version_id, order_id) references version (id, order_id),
          constraint one_setup check (amount = setup_price + copy_price * delivered));
        create index line_by_order on invoice_line (order_id, version_id)
        """,
    ),
    billed_as_delivered,
    invoice_adds_up,
    invoice_is_final,
    invoice_line_is_final,
    dropped_limits_are_as_agreed,
    dropped_version_is_settled,
    db_rules.drop("shares_come_from_own_batches"),
    db_rules.drop("shortage_has_a_batch"),

    // A batch has its order's number just for the next rule. If that found an order's batches by a
    // join, the writers of all orders would have to take turns. A trigger fills it in, so that no
    // route can get it wrong, and the last build can serve during a deploy.
    db.step(
      "add_batch_order",
      """
        alter table batch add column print_order_id bigint;
        update batch set print_order_id = (select order_id from version where id = batch.version_id);
        alter table batch alter print_order_id set not null;
        create function set_batch_order() returns trigger language plpgsql as $$
          begin
            new.print_order_id := (select order_id from version where id = new.version_id);
            return new;
          end $$;
        create trigger set_batch_order before insert or update of version_id, print_order_id on batch
          for each row execute function set_batch_order();
        create index open_batches_by_order on batch (print_order_id)
          where stage in ('waiting', 'printed')
        """,
    ),
    status_follows_batches,
    each_version_billed_at_its_prices,
    status_follows_invoice,
    invoice_is_kept,
    invoice_line_is_kept,

    // The first account's token is a setting, so a stored one would be its second.
    db.step(
      "store_no_admin_token",
      """
        update account set token_hash = null where id = 1;
        alter table account add constraint one_token_each check (id <> 1 or token_hash is null)
        """,
    ),

    // Nobody recorded who asked for the tokens that were already in use, so theirs stays null.
    db.step(
      "add_token_issuer",
      """
        alter table account
          add column token_issued_by bigint,
          add constraint issuer_needs_a_token check (token_issued_by is null or token_hash is not null)
        """,
    ),

    // A transaction doesn't see that its token was replaced or ended after it began. But it then
    // can't lock that account, so it's run again, and `access.confirm_token` refuses it. The lock
    // is only taken at the commit, so that a slow change can't keep the office from ending a token.
    db.step(
      "create_lock_caller",
      """
        create function lock_caller() returns trigger language plpgsql as $$
          begin
            perform from account
              where id = nullif(current_setting('shop.caller', true), '')::bigint for share;
            return null;
          end $$
        """,
    ),

    // A table that has no such trigger only changes along with one that does.
    db.step(
      "lock_caller_of_account",
      """
        create constraint trigger lock_caller after insert or update or delete on account
          initially deferred for each row execute function lock_caller()
        """,
    ),
    db.step(
      "lock_caller_of_product",
      """
        create constraint trigger lock_caller after insert or update or delete on product
          initially deferred for each row execute function lock_caller()
        """,
    ),
    db.step(
      "lock_caller_of_order",
      """
        create constraint trigger lock_caller after insert or update or delete on print_order
          initially deferred for each row execute function lock_caller()
        """,
    ),
    db.step(
      "lock_caller_of_batch",
      """
        create constraint trigger lock_caller after insert or update or delete on batch
          initially deferred for each row execute function lock_caller()
        """,
    ),
    db.step(
      "add_shipped",
      """
        alter table delivery
          add column shipped int not null default 0,
          add constraint shipped_copies_stay check (shipped between 0 and allotted) not valid
        """,
    ),
    db.step("validate_shipped", "alter table delivery validate constraint shipped_copies_stay"),

    // The orders that were invoiced before shipments were recorded have already gone out.
    db.step(
      "ship_invoiced_orders",
      """
        update delivery set shipped = allotted
        where version_id in (
          select version.id from version join print_order on print_order.id = version.order_id
          where print_order.status = 'invoiced')
        """,
    ),
    version_is_settled_as_shipped,
    db_rules.drop("version_is_settled"),
    db.step(
      "create_shipment",
      """
        create table shipment (
          id bigserial primary key,
          order_id bigint not null references print_order,
          shipped_at timestamptz not null,
          unique (order_id, id));
        create constraint trigger lock_caller after insert or update or delete on shipment
          initially deferred for each row execute function lock_caller()
        """,
    ),

    // A trigger keeps each delivery's total, so that no route can save a line without it. It
    // also stands in for a foreign key, which couldn't say that the delivery is in the same order.
    db.step(
      "create_shipment_line",
      """
        create table shipment_line (
          order_id bigint not null,
          shipment_id bigint not null,
          position int not null,
          delivery_id bigint not null,
          copies int not null check (copies > 0),
          primary key (shipment_id, delivery_id),
          foreign key (order_id, shipment_id) references shipment (order_id, id));
        create function count_shipped() returns trigger language plpgsql as $$
          begin
            if tg_op <> 'INSERT' then
              update delivery set shipped = shipped - old.copies where id = old.delivery_id;
            end if;
            if tg_op <> 'DELETE' then
              update delivery set shipped = shipped + new.copies where id = new.delivery_id
                and new.order_id = (select order_id from version where id = delivery.version_id);
              if not found then
                raise foreign_key_violation using constraint = 'delivery_is_in_order';
              end if;
            end if;
            return null;
          end $$;
        create trigger count_shipped after insert or update or delete on shipment_line
          for each row execute function count_shipped()
        """,
    ),
    db.step(
      "index_packing",
      "create index concurrently if not exists unshipped on delivery (id) where shipped < allotted",
    ),

    // A version has a copy of its order's percentages just for the next rule. If that read the
    // order too, its writers would all take turns, and each new order would make a change of
    // tolerance start again. A trigger fills the copy in, and a foreign key keeps it up to date.
    db.step(
      "add_tolerance_key",
      "alter table print_order add unique (id, over_percent, under_percent)",
    ),
    db.step(
      "add_version_tolerance",
      """
        alter table version add column order_over_percent int, add column order_under_percent int;
        update version set (order_over_percent, order_under_percent) =
          (select over_percent, under_percent from print_order where id = version.order_id);
        alter table version
          alter order_over_percent set not null,
          alter order_under_percent set not null;
        create function set_version_tolerance() returns trigger language plpgsql as $$
          begin
            select over_percent, under_percent into new.order_over_percent, new.order_under_percent
              from print_order where id = new.order_id;
            return new;
          end $$;
        create trigger set_version_tolerance before insert on version
          for each row execute function set_version_tolerance()
        """,
    ),
    db.step(
      "link_version_tolerance",
      """
        alter table version add constraint one_tolerance
          foreign key (order_id, order_over_percent, order_under_percent)
          references print_order (id, over_percent, under_percent) on update cascade
        """,
    ),
    limits_follow_tolerance,
    db_rules.drop("limits_are_as_agreed"),

    // This is only asked of a new invoice. Older ones didn't wait for shipping, and a shipment can
    // still be mended afterward. It's a plain trigger, since `db_rules.on_insert` would slow every
    // write to a delivery. Transactions are serializable, so overlapping ones can't get past it.
    db.step(
      "create_billed_once_shipped",
      """
        create function billed_once_shipped() returns trigger language plpgsql as $$
          begin
            if new.delivered is distinct from
                (select sum(shipped) from delivery where version_id = new.version_id) then
              raise check_violation using constraint = 'billed_once_shipped';
            end if;
            return null;
          end $$;
        create constraint trigger billed_once_shipped after insert on invoice_line
          initially deferred for each row execute function billed_once_shipped()
        """,
    ),
    order_has_a_version,
    printed_batch_is_kept,

    // A trigger works the list out, so that no route can get it wrong, and the last build can serve
    // during a deploy. When a token replaces itself, that reads the account as it was before.
    db.step(
      "add_token_came_through",
      """
        alter table account add column token_came_through bigint[];
        create function trace_token() returns trigger language plpgsql as $$
          begin
            new.token_came_through := (
              select array_agg(distinct giver order by giver)
              from account issuer, unnest(issuer.token_came_through || issuer.id) giver
              where issuer.id = new.token_issued_by);
            return new;
          end $$;
        create trigger trace_token before insert or update of token_issued_by on account
          for each row execute function trace_token();
        update account set token_came_through = array[token_issued_by] where token_issued_by is not null
        """,
    ),
  ]
}

// ## Rules that have been dropped
// None of these is in force. They're only here because a step that has run has to stay in the list.

// `version_is_settled_as_shipped` has taken the place of these three.
const dropped_shares_come_from_own_batches = db_rules.always(
  "shares_come_from_own_batches",
  "version",
  """
    (select coalesce(sum(allotted), 0) from delivery where version_id = version.id)
      <= (select coalesce(sum(bound), 0) from batch where version_id = version.id)
    """,
)

const dropped_shortage_has_a_batch = db_rules.always(
  "shortage_has_a_batch",
  "version",
  """
    exists (select 1 from batch where version_id = version.id and stage in ('waiting', 'printed'))
      or not exists (
        select 1 from delivery where version_id = version.id and allotted < delivery.least)
    """,
)

const dropped_version_is_settled = db_rules.always(
  "version_is_settled",
  "version",
  """
    (select
      sum(allotted) = least(
        sum(most), (select coalesce(sum(bound), 0) from batch where version_id = version.id))
      and not (bool_or(is_exact and allotted < ordered) and bool_or(not is_exact and allotted > 0))
      and case when bool_or(allotted < delivery.least)
        then bool_and(allotted <= delivery.least) and exists (
          select 1 from batch where version_id = version.id and stage in ('waiting', 'printed'))
        else not exists (select 1 from batch where version_id = version.id and stage = 'waiting')
      end
    from delivery where version_id = version.id)
    """,
)

// `limits_follow_tolerance` has taken the place of this, which only checked a new version.
const dropped_limits_are_as_agreed = db_rules.on_insert(
  "limits_are_as_agreed",
  "version",
  """
    not exists (
      select 1 from delivery join print_order on print_order.id = new.order_id
      where delivery.version_id = new.id and (
        delivery.ordered - delivery.least <> case when delivery.is_exact then 0
          else delivery.ordered * print_order.under_percent / 100 end
        or delivery.most - delivery.ordered <> case when delivery.is_exact then 0
          else delivery.ordered * print_order.over_percent / 100 end))
    """,
)
