// These go around the handlers, as a later route or another program might.
import fake_net
import tasks
import server/test_db

with fake_net.Network = test_db.network(),
  Net = fake_net.FakeNet {},
  test_db.TestDb = test_db.new(Migrations.steps)

// Scene 1 lists an asset, scene 2 lists scene 1, scene 3 lists scene 2, and cut 4 lists scene 3.
// Scenes 5 and 6 are like 1 and 2.
fn add_timelines(edit tx: db.Tx) {
  tx.execute("insert into asset (name, kind) values ('Song', 'music')")
  tx.execute("insert into ad (name) values ('Spring')")
  tx.execute("insert into timeline (id) select generate_series(1, 6)")
  tx.execute("insert into scene (id, name) select id, 'Scene' from timeline where id <> 4")
  tx.execute("insert into cut (id, ad_id, name, seconds) values (4, 1, 'Hero', 30)")
  tx.execute("insert into timeline_asset (timeline_id, asset_id) values (1, 1), (5, 1)")
  for (outer, inner) in [(2, 1), (3, 2), (4, 3), (6, 5)] { add_link(edit tx, outer, inner) }
}

fn add_link(edit tx: db.Tx, outer: Int, inner: Int) {
  tx.execute("insert into timeline_scene (timeline_id, scene_id) values ({outer}, {inner})")
}

// Returns "saved", or why the change wasn't.
fn attempt(change: fn(edit db.Tx)) -> Text {
  db.transaction(tx => change(edit tx)) catch e { return "{e.detail()}" }
  "saved"
}

test "the database refuses an empty scene or cut" {
  test_db.connect(connection => with db.Pool = db.new_pool(), db.Db = connection {
    expect attempt(add_timelines) == "saved"
    for outcome in [
      attempt(tx => tx.execute("delete from timeline_asset where timeline_id = 1")),
      attempt(tx => tx.execute("delete from timeline_scene where timeline_id = 4")),
      attempt(tx => tx.execute("update timeline_asset set timeline_id = 2 where timeline_id = 1")),
      attempt(tx => tx.execute("insert into timeline (id) values (7)")),
    ] {
      expect outcome.contains("timeline_lists_something")
    }

    // It may be empty before the commit.
    expect attempt(tx => {
      tx.execute("delete from timeline_scene where timeline_id = 4")
      add_link(edit tx, 4, 1)
    }) == "saved"
  })
}

test "the database refuses a scene that contains itself" {
  test_db.connect(connection => with db.Pool = db.new_pool(), db.Db = connection {
    expect attempt(add_timelines) == "saved"
    for inner in 1..=3 {
      expect attempt(tx => add_link(edit tx, 1, inner)).contains("new_link_is_not_circular")
    }

    expect attempt(tx => tx.execute("update timeline_scene set scene_id = 3 where timeline_id = 2"))
      .contains("changed_link_is_not_circular")

    // Reaching a scene in two ways is no circle.
    expect attempt(tx => add_link(edit tx, 3, 1)) == "saved"
  })
}

test "two writers can't each close half of a circle, even at read committed" {
  test_db.connect(
    db.all_read_committed(),
    connection => with db.Pool = db.new_pool(), db.Db = connection {
      expect attempt(add_timelines) == "saved"
      outcomes = tasks.map(
        [(1, 6), (5, 3)],
        ((outer, inner)) => attempt(tx => add_link(edit tx, outer, inner)),
      )
      expect outcomes.count(outcome => outcome == "saved") == 1
      expect outcomes.any(outcome => outcome.contains("new_link_is_not_circular"))
    },
  )
}
