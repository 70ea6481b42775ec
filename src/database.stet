// The tables.
import server/db
import server/db_rules
import server/idempotency_sql

pub type Migrations {}

// At startup the server runs any of these that it hasn't run before. To change a table, add a step
// at the end, and never edit one that has run.
pub Migrations is db.Schema {
  steps = [
    // Another app has another id, so neither starts on the other's database. Only change it if you
    // copy this project to begin a new app.
    db.app_id("cc433757793a040f"),
    idempotency_sql.create_table,
    db.step(
      "create_account",
      """
        create table account (
          id bigserial primary key,
          name text not null,
          role text not null,
          token_hash bytea unique);
        insert into account (name, role) values ('admin', 'admin')
        """,
    ),
    db.step(
      "create_asset",
      "create table asset (id bigserial primary key, name text not null, kind text not null)",
    ),
    db.step(
      "create_scene",
      """
        create table timeline (id bigserial primary key);
        create table scene (id bigint primary key references timeline, name text not null);
        create table timeline_asset (
          timeline_id bigint not null references timeline on delete cascade,
          asset_id bigint not null references asset,
          primary key (timeline_id, asset_id));
        create index timeline_asset_by_asset on timeline_asset (asset_id);
        create table timeline_scene (
          timeline_id bigint not null references timeline on delete cascade,
          scene_id bigint not null references scene,
          primary key (timeline_id, scene_id));
        create index timeline_scene_by_scene on timeline_scene (scene_id)
        """,
    ),
    db.step(
      "create_cut",
      """
        create table ad (id bigserial primary key, name text not null);
        create table cut (
          id bigint primary key references timeline,
          ad_id bigint not null references ad,
          name text not null,
          seconds bigint not null);
        create index cut_by_ad on cut (ad_id, id)
        """,
    ),
    db.step(
      "create_license",
      """
        create table license (
          id bigserial primary key,
          name text not null,
          territories text[] not null,
          media text[] not null,
          term jsonb not null);
        create table license_asset (
          license_id bigint not null references license on delete cascade,
          asset_id bigint not null references asset,
          primary key (license_id, asset_id));
        create index license_asset_by_asset on license_asset (asset_id)
        """,
    ),
    db.step(
      "create_renewal",
      """
        create table renewal (
          id bigserial primary key,
          license_id bigint not null references license on delete cascade,
          term jsonb not null,
          price numeric(12, 2) not null,
          is_bought boolean not null default false);
        create index renewal_by_license on renewal (license_id, id)
        """,
    ),
    db.step(
      "create_airing",
      """
        create table airing (
          id bigserial primary key,
          cut_id bigint not null references cut,
          territory text not null,
          medium text not null,
          day date not null);
        create index airing_by_cut on airing (cut_id, day)
        """,
    ),
    db.step(
      "create_campaign",
      """
        create table campaign (id bigserial primary key, name text not null);
        create table flight (
          campaign_id bigint not null references campaign on delete cascade,
          position bigint not null,
          cut_id bigint not null references cut,
          territory text not null,
          medium text not null,
          first_day date not null,
          last_day date not null,
          primary key (campaign_id, position),
          check (first_day <= last_day));
        create index flight_by_cut on flight (cut_id, first_day)
        """,
    ),

    // With nothing to license, a scene or a cut would be cleared everywhere and forever. Older
    // builds' handlers keep these rules too, so it's safe to go back to one.
    db_rules.always(
      "timeline_lists_something",
      "timeline",
      """
        exists (select 1 from timeline_asset where timeline_id = timeline.id)
          or exists (select 1 from timeline_scene where timeline_id = timeline.id)
        """,
    ).ignorable(),

    // Scenes that only listed each other would keep the rule above, and still have no ingredient.
    db_rules.on_insert("new_link_is_not_circular", "timeline_scene", is_not_circular).ignorable(),
    db_rules.on_update("changed_link_is_not_circular", "timeline_scene", is_not_circular)
      .ignorable(),
    add_campaign_status,
    add_renewal_buy_by,
  ]
}

// A campaign that an older build saved has started its clocks, so it's booked.
pub const add_campaign_status = db.step(
  "add_campaign_status",
  """
    alter table campaign
      add column status text not null default 'booked' check (status in ('draft', 'booked'))
    """,
)

pub const add_renewal_buy_by =
  db.step("add_renewal_buy_by", "alter table renewal add column buy_by date")

// It looks outward from the link, so that a cut's links cost nothing: nothing contains a cut. This
// is part of two steps, so never edit it.
const is_not_circular: Literal = """
  not exists (
    with recursive around (id) as (
      select new.timeline_id
      union
      select link.timeline_id from timeline_scene link join around on link.scene_id = around.id)
    select 1 from around where around.id = new.scene_id)
  """
