// A rights service, which says where and when each cut of an advertisement can be shown. Any number
// of copies can share the database. NOTES.md has the rules that must always hold.

import cores
import keys
import settings
import system
import server/config
import server/db { Db, Tx }
import server/http
import ./access { Role }
import ./accounts
import ./airings
import ./assets
import ./bookings
import ./campaigns
import ./checks
import ./cuts
import ./database
import ./licenses
import ./races
import ./renewals
import ./scenes
import ./timelines
import ./windows

// With the limits in package.stet, this leaves no way to change contents but past the test of
// whether they've aired.
claim never uses timelines.set_contents except [timelines.add, timelines.replace]

// A change to any of these tables may give a booked flight more days, so no route can forget to
// guard them.
claim before access.licenses_to_edit(_) inside db.change { races.is_guarded_or_exempt() }
claim before access.license_assets_to_edit(_) inside db.change { races.is_guarded_or_exempt() }
claim before access.renewals_to_edit(_) inside db.change { races.is_guarded_or_exempt() }
claim before access.airings_to_edit(_) inside db.change { races.is_guarded_or_exempt() }
claim before access.campaigns_to_edit(_) inside db.change { races.is_guarded_or_exempt() }
claim before access.flights_to_edit(_) inside db.change { races.is_guarded_or_exempt() }

fn add_routes(edit router: http.Router<Text>) {
  accounts.add_routes(edit router)
  assets.add_routes(edit router)
  scenes.add_routes(edit router)
  cuts.add_routes(edit router)
  licenses.add_routes(edit router)
  renewals.add_routes(edit router)
  airings.add_routes(edit router)
  campaigns.add_routes(edit router)
  bookings.add_routes(edit router)
  windows.add_routes(edit router)
  checks.add_routes(edit router)
  router.health("/healthz", () => true)
}

// HOSTS lists the names that the server answers to, and DATABASE_URL names the database.
pub fn main() {
  system.private_file_modes()  // so that this machine's other users can't read what it saves
  host = settings.host("HOST") else "127.0.0.1"
  port = settings.port("PORT") else 8080
  admin_token = Keys.get("ADMIN_TOKEN") else fail config.invalid("ADMIN_TOKEN", "it isn't set")
  if not keys.has_min_size(admin_token, 16) {
    fail config.invalid("ADMIN_TOKEN", "it's under 16 bytes, so it could be guessed")
  }

  http_config = http.Config { max_body: 65_536, staff_role: Int(Role.admin) }

  // Check the settings first, since a migration can't be undone.
  http_config.validate(host)

  // Transactions behave as if they ran one at a time, across all copies of the server. So what a
  // handler has checked is still true when it commits.
  var opened = db.open_from_settings(db.all_serializable())
  opened.migrate<database.Migrations>()

  // Up to four cores serve requests. They share what's created above, and the database's
  // connections. Each has its own copy of anything that's created inside this call.
  cores.each(config.core_count(port), _ => {
    with Db = opened {
      http.serve(
        host,
        port,
        http_config,
        request => access.sign_in(request, admin_token),
        http.json_errors,
        add_routes,
      )
    }
  })
}
