// The tables, and the rules that the database keeps whichever route writes to them.
import server/db
import server/idempotency_sql

pub type Migrations {}

// At startup the server runs any of these that it hasn't run before. To change a table, add a step
// at the end, and never edit one that has run.
pub Migrations is db.Schema {
  steps = [
    // Another app has another id, so neither starts on the other's database.
    db.app_id("047ee12cbc860b39"),
    idempotency_sql.create_table,
    db.step(
      "create_account",
      """
        create table account (
          id bigserial primary key,
          name text not null,
          role text not null check (role in ('customer', 'operator', 'office')),
          token_hash bytea unique);
        insert into account (name, role) values ('admin', 'office')
        """,
    ),
    db.step(
      "create_product",
      """
        create table product (
          id bigserial primary key,
          name text not null,
          setup_price numeric(7, 2) not null check (setup_price >= 0),
          copy_price numeric(7, 2) not null check (copy_price >= 0),
          waste_percent int not null check (waste_percent between 0 and 90))
        """,
    ),
  ]
}
