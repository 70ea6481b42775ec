// These start today's server on a database that an older build left.
import keys
import sql
import server/db { Schema }
import server/scenarios
import server/test_db
import ./database
import ./main
import ./studio { add_member, check }

with scenarios
with Keys, KeyChecks = studio.fake_keys()

// Cut 1 has a song, which license 1 allows for six months from first use.
const saved_song: Sql = """
  insert into asset (name, kind) values ('Song', 'music');
  insert into ad (name) values ('Spring');
  with added as (insert into timeline (id) values (1)) insert into timeline_asset values (1, 1);
  insert into cut values (1, 1, 'Short', 30);
  insert into license values (1, 'Sync', array['worldwide'], array['tv'],
    jsonb_build_object('type', 'first_use', 'length', 6, 'unit', 'months'));
  insert into license_asset values (1, 1)
  """

// The database has the migrations before this one, and then the song and these rows.
fn with_saved_before(migration: db.Step, rows: Sql, scene: fn()) {
  steps = database.Migrations.steps
  at = steps.find_where(step => step.statement() == migration.statement())
    else panic("it's one of the migrations")
  test_db.run(main.main, steps[..at], inserts: [saved_song, rows], scene: scene)
}

// Teaser has used up most of Autumn's song.
const autumn_and_teaser: Sql = """
  insert into campaign (name) values ('Autumn'), ('Teaser');
  insert into flight values
    (1, 0, 1, 'US', 'tv', '2090-09-01', '2090-12-31'),
    (2, 0, 1, 'US', 'tv', '2090-05-01', '2090-05-14')
  """

test "campaigns that were saved before there were drafts are booked" {
  with_saved_before(database.add_campaign_status, autumn_and_teaser, () => {
    pat = add_member("pat", "producer")
    expect studio.statuses(pat) == [(1, "booked"), (2, "booked")]
    expect check(pat, 1).text_at("runs_out.last_day") == "2090-10-31"

    renamed = studio.campaign_body([studio.flight(1, "2090-05-01", "2090-05-14")])
    expect pat.put("/campaigns/2", renamed).status() == 204
  })
}

const renewal_and_draft: Sql = """
  insert into renewal (license_id, term, price) values
    (1, jsonb_build_object('type', 'first_use', 'after', 6, 'length', 6, 'unit', 'months'), 1200);
  insert into campaign (name, status) values ('Launch', 'draft');
  insert into flight values (1, 0, 1, 'US', 'tv', '2090-04-01', '2090-12-31')
  """

test "a renewal that was saved before there were last days has none" {
  with_saved_before(database.add_renewal_buy_by, renewal_and_draft, () => {
    pat = add_member("pat", "producer")
    expect studio.renewals(pat, 1).json_at("items.0.buy_by") == "null"
    expect check(pat, 1).json_at("quote.renewals.0.buy_by") == "null"
    expect studio.buy(pat, 1).status() == 204
  })
}
