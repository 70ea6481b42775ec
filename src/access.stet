// Who is calling, and which rows they may reach. A statement takes each table from one of these
// functions, and each asks for the caller, so a handler can't forget to test a role.

import error
import json { Json }
import keys
import sql { Row }
import server/auth
import server/http { SignedIn, Staff }
import server/tables
import server/verbs

// ## Callers

// In order of rank, since the library knows a role by its number. Each may do all that the ones
// before it may.
pub type Role = designer | producer | admin
pub Role is Json
pub Role is Row

// Anyone in the studio.
pub type Member = SignedIn<Text>

// A producer or an admin.
pub type Producer = verbs.HasRole<Text, producer_rank>
const producer_rank = 1
expect producer_rank == Int(Role.producer)

// For a route that anyone may call, but that lets a producer do more.
pub fn require_producer(member: Member) {
  claim succeeds == (member.role >= Int(Role.producer))

  if member.role < producer_rank { fail error.forbidden() }
}

// The first migration adds this account, which is an admin.
pub const admin_id = 1

data TokenOwner is Row { id: Int, role: Role }

// The admin's token is a setting. Every other is stored, as its hash.
pub fn sign_in(request: http.SignInRequest, admin_token: keys.Key) -> auth.SignIn<Text> {
  proof = auth.verify_key("ADMIN_TOKEN", request.bearer(), admin_token) catch e {
    return auth.key_unavailable(e)
  }

  if proof is not none {
    return auth.by_proof_lookup(proof, _ => :found("{admin_id}", Int(Role.admin)))
  }

  auth.by_hash(request.bearer(), hash => {
    owner = Accounts.whole().find_by_token<TokenOwner>("token_hash", hash) else return :unknown
    if owner.id == admin_id { return :unknown }  // It would outlive a change of the setting.
    :found("{owner.id}", Int(owner.role))
  })
}

// ## Tables
// The studio shares everything but its accounts, so these functions only ask for a role.

pub type Accounts {}

Accounts is tables.OfMember {
  name = "account"
  member_column = "id"
}

pub fn accounts_for_staff(staff: Staff<Text>) -> sql.Writable<Accounts, sql.Everyone> {
  Accounts.whole().for_staff(staff)
}

// ### What anyone in the studio may change

pub type Assets {}
Assets is tables.Shared { name = "asset" }
pub fn assets(_: Member) -> sql.Writable<Assets, sql.Everyone> { Assets.rows() }

pub type Timelines {}
Timelines is tables.Shared { name = "timeline" }
pub fn timelines(_: Member) -> sql.Writable<Timelines, sql.Everyone> { Timelines.rows() }

pub type TimelineAssets {}
TimelineAssets is tables.Shared { name = "timeline_asset" }
pub fn timeline_assets(_: Member) -> sql.Rows<TimelineAssets> { TimelineAssets.rows().read_only() }

pub fn timeline_assets_to_edit(_: Member) -> sql.Writable<TimelineAssets, sql.Everyone> {
  TimelineAssets.rows()
}

pub type TimelineScenes {}
TimelineScenes is tables.Shared { name = "timeline_scene" }
pub fn timeline_scenes(_: Member) -> sql.Rows<TimelineScenes> { TimelineScenes.rows().read_only() }

pub fn timeline_scenes_to_edit(_: Member) -> sql.Writable<TimelineScenes, sql.Everyone> {
  TimelineScenes.rows()
}

pub type Scenes {}
Scenes is tables.Shared { name = "scene" }
pub fn scenes(_: Member) -> sql.Writable<Scenes, sql.Everyone> { Scenes.rows() }

pub type Ads {}
Ads is tables.Shared { name = "ad" }
pub fn ads(_: Member) -> sql.Writable<Ads, sql.Everyone> { Ads.rows() }

pub type Cuts {}
Cuts is tables.Shared { name = "cut" }
pub fn cuts(_: Member) -> sql.Writable<Cuts, sql.Everyone> { Cuts.rows() }

// ### What anyone may read, and only a producer may change

pub type Licenses {}
Licenses is tables.Shared { name = "license" }
pub fn licenses(_: Member) -> sql.Rows<Licenses> { Licenses.rows().read_only() }
pub fn licenses_to_edit(_: Producer) -> sql.Writable<Licenses, sql.Everyone> { Licenses.rows() }

pub type LicenseAssets {}
LicenseAssets is tables.Shared { name = "license_asset" }
pub fn license_assets(_: Member) -> sql.Rows<LicenseAssets> { LicenseAssets.rows().read_only() }

pub fn license_assets_to_edit(_: Producer) -> sql.Writable<LicenseAssets, sql.Everyone> {
  LicenseAssets.rows()
}

pub type Renewals {}
Renewals is tables.Shared { name = "renewal" }
pub fn renewals(_: Member) -> sql.Rows<Renewals> { Renewals.rows().read_only() }
pub fn renewals_to_edit(_: Producer) -> sql.Writable<Renewals, sql.Everyone> { Renewals.rows() }

pub type Airings {}
Airings is tables.Shared { name = "airing" }
pub fn airings(_: Member) -> sql.Rows<Airings> { Airings.rows().read_only() }
pub fn airings_to_edit(_: Producer) -> sql.Writable<Airings, sql.Everyone> { Airings.rows() }

pub type Campaigns {}
Campaigns is tables.Shared { name = "campaign" }
pub fn campaigns(_: Member) -> sql.Rows<Campaigns> { Campaigns.rows().read_only() }
pub fn campaigns_to_edit(_: Producer) -> sql.Writable<Campaigns, sql.Everyone> { Campaigns.rows() }

pub type Flights {}
Flights is tables.Shared { name = "flight" }
pub fn flights(_: Member) -> sql.Rows<Flights> { Flights.rows().read_only() }
pub fn flights_to_edit(_: Producer) -> sql.Writable<Flights, sql.Everyone> { Flights.rows() }
